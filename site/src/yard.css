.yard { container-type: inline-size; display: grid; gap: 10px; padding: 10px 16px 14px }

.route-line { display: flex; flex-wrap: wrap; align-items: center; gap: 0 4px }
.route { flex: 1 1 18rem; margin: 0; font: 1.05rem var(--font-heading) }
