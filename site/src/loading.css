.bays { display: grid; gap: 4px }
.bay { display: flex; flex-wrap: wrap; align-items: center; gap: 2px 14px; padding: 3px 10px; border: 2px solid transparent; border-radius: 10px }
.bay.laying { border-color: var(--faded-ink) }

label { display: flex; align-items: center; gap: 6px; margin: 0 }
.choice { width: 9.5rem; min-height: 2.25rem; white-space: nowrap }
.laying .choice { font-weight: bold }
.count input { width: 4.6rem; font-size: 1.15rem; font-weight: bold }
.way { flex: 1 1 14rem; margin: 0; color: var(--faded-ink) }

.sending { display: flex; flex-wrap: wrap; align-items: center; gap: 8px 14px }
.sending button { flex: 1 0 auto }
.sending .news { flex: 20 1 12rem }

.so-far { display: flex; flex-wrap: wrap; align-items: center; justify-content: center; gap: 0 10px; margin-block: -4px -6px }
.so-far p { margin: 0 }
.so-far strong { font-weight: bold }

@media (max-width: 560px) {
  .bay { column-gap: 6px; padding-inline: 4px }
  .count input { width: 4rem; padding-inline: 6px }
}
