.preview { grid-area: preview; }
.segmented { margin-left: auto; }
.picture { position: relative; flex: 1; min-height: 16rem; overflow: hidden; }

.caption {
  position: absolute;
  inset: 0.6rem 0.8rem auto;
  display: flex;
  flex-wrap: wrap;
  justify-content: space-between;
  column-gap: 1rem;
  margin: 0;
  font-size: 0.82rem;
}
.caption .verdict { font-weight: 600; }

footer { display: flex; align-items: center; gap: 0.75rem; padding: 0.45rem 0.8rem; }
footer input { flex: 1; min-width: 0; }
#bearing { width: 6.5rem; font-size: 0.82rem; text-align: right; white-space: nowrap; }
