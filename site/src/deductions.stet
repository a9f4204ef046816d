// What a village takes from a cart, written as a sum.
import ./haul { Deduction }
import ./session
import ./toll { Load }
import ./village_name { VillageName }
import ./wording

pub view Deductions(steps: [Deduction]) {
  <ol class="deductions">
    for i, step in steps key i {
      toll = session.game.notes[step.village].named
      <li>
        <span>
          <VillageName village={step.village}/>" "<small>{wording.sentence_if_known(toll)}</small>
        </span>
        <Sum brought={step.brought} taken={step.taken} left={step.left}/>
      </li>
    }
  </ol>
}

pub view Sum(brought: Load?, taken: Load?, left: Load?) {
  <span class="sum">
    "{figure(brought)} − "<span class="taken">{figure(taken)}</span>" = "<b>{figure(left)}</b>
  </span>
}

fn figure(onions: Load?) -> Text { onions.map(count => "{count}") else "?" }
