import widgets/shortcuts { KeyCaps }
import ../rules/marking { full_marks }
import ../rules/slip { Kind }
import ../rules/step { max_cites }
import ./popup { Popup }

pub view Help(on.close) {
  <Popup title="How to mark" on.close={on.close()}>
    <p>
      "A line " <em>"follows"</em>
      " if the clues that it cites, with the numbers already on the grid, leave no other answer. "
      "Exactly one line doesn't, even though its answer may be right."
    </p>
    <ol>
      <li><b>"Read"</b>" each line, and tick it if it follows. You can always turn back."</li>
      <li>
        <b>"Challenge"</b>" the slip, and mark a possibility that it missed. "
        "Your marks must obey the cited clues, and rule out the line's answer. "
        "The number that one of Vera's sentences left out may not do that alone. "
        "You needn't fill every blank."
      </li>
      <li>
        <b>"Finish"</b>" the grid from there. Cite up to {max_cites} clues for each number, "
        "or the pupil will catch you out."
      </li>
    </ol>
    <p>
      "You start with {full_marks} marks. A failed challenge, an unsound step or a hint costs one. "
      "Your first score on a sheet stands, and any later try is practice."
    </p>
    <h3>"Vera's long lines"</h3>
    <p>
      "She may suppose a number until it clashes, go through a blank's cases, or find a pair of blanks "
      "that use up two numbers. Each sentence has to follow from the clues that it names, the grid and "
      "the sentences before it, and what's supposed holds only within its own case. "
      <b>"Think it through"</b>
      " steps through them and pencils each on the grid. It's free, and never judged."
    </p>
    <h3>"What to look for"</h3>
    <ul>
      for kind in Kind.all {
        <li class="kind"><b>"{kind.label}: "</b>{example(kind)}</li>
      }
    </ul>
    <Keys/>
  </Popup>
}

table example(kind: Kind) -> Str {
  :overlooked_number    => "“that leaves only 3”, when it leaves 2 as well."
  :overlooked_place     => "a row has one more blank than was checked."
  :reversed_implication => "“a 4 would fit the sign, so it's a 4”."
  :misread_sign         => "“greater”, where the grid says less."
  :imagined_number      => "“column C has one”, when it hasn't."
  :unforced_step        => "“suppose it's 3, then B1 is 4”, when B1 could be 5 too."
  :missed_case          => "“it's 1 or 3, and either way…”, when it could also be 4."
  :false_pair           => "“those two use up 2 and 3”, when one of them could be 1."
}

view Keys() {
  <div class="wide-only">
    <h3>"Keys"</h3>
    <ul class="keys">
      <li><KeyCaps keys="left"/><KeyCaps keys="right"/>"lines, or blanks"</li>
      <li><KeyCaps keys="up"/><KeyCaps keys="down"/>"sentences"</li>
      <li><KeyCaps keys="c"/>"challenge"</li>
      <li><KeyCaps keys="escape"/>"withdraw"</li>
      <li><KeyCaps keys="1"/>"to"<KeyCaps keys="6"/>"write"</li>
      <li><KeyCaps keys="backspace"/>"erase"</li>
      <li><KeyCaps keys="enter"/>"hand it in"</li>
    </ul>
  </div>
}
