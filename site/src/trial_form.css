input[type="range"] { flex: 20 1 11rem; width: auto; accent-color: var(--onion) }

.count { display: flex; align-items: center; gap: 6px }
.count input { width: 5.2rem; font-size: 1.15rem; font-weight: bold }
