// The pupils' faces.
import ../desk/remark { Mood }
import ../rules/sheet { Pupil }

pub view Portrait(pupil: Pupil, mood: Mood) {
  <svg
    class="portrait pupil-{pupil.name} mood-{mood.name}"
    viewBox="0 0 100 100"
    aria-hidden="true"
  >
    <path class="sweater" d="M14 102Q16 78 50 77Q84 78 86 102Z"/>
    <path class="collar" d="M36 78L42 91L50 83L58 91L64 78Z"/>
    <g class="head">
      if pupil == :marnie {
        <circle class="hair" cx="22" cy="25" r="14"/>
        <circle class="hair" cx="78" cy="25" r="14"/>
      }
      if pupil == :vera {
        <path class="hair" d="M15 74Q10 14 50 13Q90 14 85 74Q78 78 68 75H32Q22 78 15 74Z"/>
      }
      <circle class="skin" cx="22" cy="53" r="6"/>
      <circle class="skin" cx="78" cy="53" r="6"/>
      <ellipse class="skin" cx="50" cy="50" rx="28" ry="30"/>
      <path class="hair" d={hair(pupil)}/>
      <Face mood={mood}/>
      if pupil == :otto {
        <circle cx="38" cy="53" r="8.5"/>
        <circle cx="62" cy="53" r="8.5"/>
        <path d="M46.5 52Q50 50 53.5 52"/>
      }
      if pupil == :vera { <path class="stub" d="M72 48L88 25L93 28.5L77 51.5L71 55Z"/> }
    </g>
  </svg>
}

view Face(mood: Mood) {
  <circle class="cheek" cx="31" cy="63" r="5"/>
  <circle class="cheek" cx="69" cy="63" r="5"/>
  if mood is :smug | :delighted {
    <path d="M34 54Q38 50 42 54M58 54Q62 50 66 54"/>
  } else {
    <path class="eyes" d="M38 52V54M62 52V54"/>
  }
  <path d={brows(mood)}/>
  <path d="M49 58Q52 61 49 62"/>
  <path class="mouth" d={mouth(mood)}/>
}

table hair(pupil: Pupil) -> Literal {
  :pip    => "M21 47Q16 26 30 19L28 10L40 14L46 5L53 13L65 8L66 17Q85 24 79 47L72 33L63 36L56 29L46 35L39 30L28 36Z"
  :marnie => "M21 48Q18 17 50 17Q82 17 79 48Q72 32 50 28Q28 32 21 48Z"
  :otto   => "M21 48Q14 20 38 16Q60 6 76 22Q84 32 79 48L73 34Q52 38 37 27Q27 33 21 48Z"
  :vera   => "M21 50Q17 16 50 16Q83 16 79 50L74 35H44L41 28L38 35H26Z"
}

table brows(mood: Mood) -> Literal {
  :wary     => "M33 43L43 44M57 41Q62 37 67 41"
  :sheepish => "M33 44L42 40M58 40L67 44"
  else      => "M33 43Q38 40 43 42M57 42Q62 40 67 43"
}

table mouth(mood: Mood) -> Literal {
  :eager     => "M41 67Q50 75 59 67"
  :wary      => "M44 70L57 68"
  :smug      => "M42 70Q54 73 61 65"
  :sheepish  => "M42 71Q46 67 50 70T58 70"
  :delighted => "M39 66Q50 68 61 66Q58 76 50 76Q42 76 39 66Z"
}
