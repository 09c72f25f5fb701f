figure { margin: 0; text-align: center; }
.side { display: block; width: 16rem; }
.top { width: 10rem; }
