.toolbar { display: flex; gap: 0.3rem }
.tool { background: #2c4c96; color: #fff }
.tool:hover:enabled { background: #3f61b0 }
.tool:focus-visible { outline-color: #fff }
