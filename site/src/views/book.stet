// The open exercise book, with the puzzle on the left and the working on the right.
import ../address { link_to }
import ../desk/desk { Action, Desk }
import ../desk/remark { Remark, remark_on }
import ../desk/scene { scene_of }
import ../rules/marking { full_marks }
import ../rules/sheet { Pupil, Sheet }
import ./board { Board }
import ./lines { Lines }
import ./note { Note }
import ./portrait { Portrait }

pub view Book(sheet: Sheet, desk: Desk, standing_score: Int?, on.act: Action) {
  <main class="book">
    <section class="leaf squared" aria-label="The puzzle">
      <dl class="label">
        <div><dt>"Name"</dt><dd>{sheet.pupil.title}</dd></div>
        <div><dt>"Sheet"</dt><dd>"{sheet.number}"</dd></div>
        <div>
          <dt>"Score"</dt>
          <dd class="score" key={desk.marking.score()}>"{desk.marking.score()}/{full_marks}"</dd>
        </div>
      </dl>
      <div class="frame">
        <Board
          side={sheet.pupil.side}
          clues={desk.marking.homework.answer.clues}
          scene={scene_of(desk)}
          on.act={on.act(value)}
        />
      </div>
      <Rubric pupil={sheet.pupil}/>
    </section>
    <section class="leaf ruled" aria-label="The marking">
      <Chatter pupil={sheet.pupil} remark={remark_on(desk, sheet.pupil)}/>
      <Lines desk={desk} on.act={on.act(value)}/>
      <Note
        desk={desk}
        standing_score={standing_score}
        next_sheet={link_to(sheet.next())}
        on.act={on.act(value)}
      />
    </section>
  </main>
}

view Rubric(pupil: Pupil) {
  <p class="rubric">
    "Each row and column has 1 to {pupil.side} once. A sign points at the smaller number."
    if pupil.dots > 0 { " A dot joins numbers that are one apart." }
  </p>
}

view Chatter(pupil: Pupil, remark: Remark) {
  <div class="chatter">
    <Portrait pupil={pupil} mood={remark.mood}/>
    <p><span class="sr-only">"{pupil.title} says: "</span>{remark.words}</p>
  </div>
}
