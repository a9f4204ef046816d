.yard { container-type: inline-size; display: grid; gap: 10px; padding: 10px 16px 14px }

.route-line { display: flex; flex-wrap: wrap; align-items: center; gap: 0 4px }
.route { flex: 1 1 18rem; margin: 0; font: 1.05rem var(--font-heading) }

.loading { display: flex; flex-flow: row wrap; align-items: center; gap: 8px 14px; max-width: none }
.loading input[type="range"] { flex: 20 1 11rem; width: auto; accent-color: var(--onion) }
.loading button { flex: 1 0 auto; align-self: center; margin: 0 }
.heap { width: 76px; margin-top: -10px }
.count { display: flex; align-items: center; gap: 6px }
.count input { width: 5.2rem; font-size: 1.15rem; font-weight: bold }

.loading .news { flex: 20 1 12rem }
