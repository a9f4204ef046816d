.kinds { display: grid; grid-template-columns: repeat(3, 1fr); gap: 6px }

.kinds button {
  flex-direction: column;
  gap: 1px;
  height: auto;
  padding: 5px 2px 4px;
  font-size: 0.8rem;
  line-height: 1.2;
  white-space: normal;
}

.kinds svg { width: 44px; height: 18px; fill: none; stroke: var(--village); stroke-width: 2; stroke-linejoin: round }
.kinds [aria-pressed="true"] { background: var(--village); color: white }
.kinds [aria-pressed="true"] svg { stroke: white }

input, select { display: inline-block; width: auto; margin-block: 2px; font-weight: bold }
input { width: 4.2rem }
select { field-sizing: content }
input:invalid { border-color: var(--wrong); background: #fdece7 }
