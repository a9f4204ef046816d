// The fields in which the player spells out a toll: its kind, and then a sentence to complete.
import ./draft { Draft }
import ./toll { Batch, Counting, Fee, Kind, Limit, Rounding, cart_capacity }
import ./wording

// A sketch of what each kind takes as the load grows.
table shape(kind: Kind) -> Str {
  :share     => "M2 18L46 3"
  :per_batch => "M2 18h11v-5h11V8h11V3h11"
  :above     => "M2 18h24L46 2"
  :flat      => "M2 18l5-9h39"
  :leftovers => "M2 18L13 8v10L24 8v10L35 8v10L46 8"
  :heavy     => "M2 18h24V5h20"
}

pub view KindButtons(chosen: Kind?, on.choose: Kind?) {
  <div class="kinds" role="group" aria-label="Kind of toll">
    for kind in Kind.all {
      <button
        type="button"
        aria-pressed={chosen == kind}
        on.click={on.choose(if chosen == kind { none } else { kind })}
      >
        <svg viewBox="0 0 48 20" aria-hidden="true"><path d={shape(kind)}/></svg>
        {wording.kind_name(kind)}
      </button>
    }
  </div>
}

pub view Blanks(kind: Kind, edit draft: Draft) {
  match kind {
    :share => {
      <select aria-label="Share" value={edit @draft.parts}>
        for parts in 2..=12 {
          <option value="{parts}">{wording.share_name(parts)}</option>
        }
      </select>
      " rounded "
      <select aria-label="Rounding" value={edit @draft.rounding}>
        for way in Rounding.all {
          <option value={way.name}>{wording.rounding_name(way)}</option>
        }
      </select>
    }
    :per_batch => {
      <FeeField fee={edit @draft.fee}/>
      " per "
      <select aria-label="Batches counted" value={edit @draft.counting}>
        for counting in Counting.all { <option value={counting.name}>{counting.name}</option> }
      </select>
      " batch of "
      <BatchField label="Batch" batch={edit @draft.batch}/>
    }
    :above => {
      "everything above "
      <LimitField limit={edit @draft.limit}/>
    }
    :flat => {
      <FeeField fee={edit @draft.fee}/>
      " from every load"
    }
    :leftovers => {
      "whatever doesn’t fill a sack of "
      <BatchField label="Sack" batch={edit @draft.batch}/>
    }
    :heavy => {
      <FeeField fee={edit @draft.fee}/>
      " from any load above "
      <LimitField limit={edit @draft.limit}/>
    }
  }
}

view FeeField(edit fee: Fee?) {
  <input type="number" aria-label="Fee" min="1" max="30" required value={edit @fee}/>
}

view BatchField(label: Str, edit batch: Batch?) {
  <input type="number" aria-label={label} min="2" max="30" required value={edit @batch}/>
}

view LimitField(edit limit: Limit?) {
  <input
    type="number"
    aria-label="Limit"
    min="1"
    max={cart_capacity - 1}
    required
    value={edit @limit}
  />
}
