.tools { display: flex; gap: 0.2rem; margin-left: auto }
.replay { min-width: 5.6rem }
