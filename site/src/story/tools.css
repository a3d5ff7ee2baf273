.tools { display: flex; gap: 0.2rem; margin-left: auto }
