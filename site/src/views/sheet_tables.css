.played { position: relative; width: 8rem; height: 1.2rem; }
