.deductions { margin: 0; padding: 0; list-style: none }
.deductions li { display: flex; align-items: baseline; justify-content: space-between; gap: 12px; margin: 0; padding: 3px 0; border-top: 1px dotted var(--rule) }

.sum { font-variant-numeric: tabular-nums; white-space: nowrap }
.taken { color: var(--wrong) }
