// The picture of the singer's head, cut open from the side.
import ./anatomy { Part, Point }
import ./hand
import ./mouth { Mouth }
import ./outlines
import ./sheen
import ./singer
import ./voice

const left = -4.0
const top = -48.0
const width = 184.0
const height = 176.0

fn point_of(event: PointerEvent) -> Point {
  Point { x: left, y: top } + Point { x: event.x, y: event.y } * (width / event.width)
}

// A context menu would swallow the end of a drag, and leave the voice on.
pub view Head() {
  live glow = sheen.along_tubes(singer.shape, singer.sound)

  <svg
    id="head"
    viewBox="{left} {top} {width} {height}"
    role="img"
    aria-label="A mouth from the side, with a tongue and lips to drag"
    class.held={voice.lead is :hand(_)}
    on.pointerdown={if event.button == 0 { hand.grab(event.id, point_of(event)) }}
    on.pointermove={hand.drag(event.id, point_of(event))}
    on.pointerup={hand.let_go(event.id)}
    on.contextmenu.prevent={}
    on.pointercancel={hand.let_go(event.id)}
  >
    <Flesh shape={singer.shape}/>
    for i, brightness in @glow key i {
      <polygon
        class="tube"
        points={outlines.tube(singer.shape, i)}
        fill-opacity={0.12 + 0.88 * brightness}
      />
    }
    <path class="tongue" d={outlines.tongue(singer.shape)}/>
    <path class="fibers" d={outlines.tongue_fibers(singer.shape)}/>
    <Lips gap={singer.shape.lip_gap()}/>
    <path class="folds" d="M 34,118 L 39.6,121 L 34,125 Z M 46,118 L 40.4,121 L 46,125 Z"/>
    if voice.is_on and not singer.shape.is_closed() { <Ripples/> }
    <text x="135" y="88">"Drag the tongue"</text>
    <text x="135" y="95">"and the lips"</text>
    <path class="leader" d="M 48,121 H 74"/>
    <text x="76" y="122.5">"vocal folds"</text>
    for part in Part.all { <Handle shape={singer.shape} part={part}/> }
  </svg>
}

view Flesh(shape: Mouth) {
  <defs>
    <radialGradient id="skin" gradientUnits="userSpaceOnUse" cx="110" cy="30" r="125">
      <stop offset="0" stop-color="#5b3823"/>
      <stop offset="0.55" stop-color="#3a2316"/>
      <stop offset="1" stop-color="#150d08"/>
    </radialGradient>
    <linearGradient id="muscle" x1="0.4" y1="0" x2="0.6" y2="1">
      <stop offset="0" stop-color="#d9705a"/>
      <stop offset="1" stop-color="#722d24"/>
    </linearGradient>
  </defs>
  <path class="skin" d={outlines.skull(shape)}/>
  <path class="skin" d={outlines.jaw(shape)}/>
  <path
    class="hollow"
    d="M 141,-8 C 132,-12 124,-27 104,-27 C 78,-27 52,-14 43,8 C 42,13 46,13 50,9 C 66,-3 100,-2 120,-3 C 130,-4 136,-5 141,-8 Z"
  />
  <path
    class="eye"
    d="M 105,-39 Q 113,-32 122,-38 M 108,-36.8 l -1.5,2.6 M 113,-35.2 l -0.3,3 M 118,-36 l 1,2.8"
  />
  <path
    class="bone"
    d="M 72,7 C 88,1 110,1 124,3 C 128,6 127,11 125,13 L 119,13 C 108,9 90,5 72,7 Z"
  />
  <path
    class="bone"
    d="M 118,39 L 124,38 C 123,48 129,56 126,63 C 122,69 112,66 112,58 C 112,51 117,47 118,39 Z"
  />
  for i in 0..6 {
    <rect class="bone" x="8" y={24 + i * 17} width="15" height="13" rx="4"/>
  }
}

view Lips(gap: F64) {
  <path class="tooth" d="M 119,11 Q 122,8 125,11 L 125,18 Q 122,19.5 120,17.5 Z"/>
  <path class="tooth" d="M 118,39 Q 121,42 124,39 L 124.5,30.5 Q 122,29 119.5,31.5 Z"/>
  <path
    class="lip"
    d="M 131,{24.0 - gap / 2.0} c -4,0 -6,-1 -5,-3 c 2,-3 9,-4 12,-6.5 c 3,3 4,9.5 -3,9.5 Z"
  />
  <path
    class="lip"
    d="M 131,{24.0 + gap / 2.0} c -4,0 -6,1 -5,4 c 1,4 6,6 9.5,7.5 c 5,-3 7,-11.5 -0.5,-11.5 Z"
  />
}

view Handle(shape: Mouth, part: Part) {
  live center = anatomy.handle(shape, part)

  <g class="handle" data-part={part.name} transform="translate({@center.x} {@center.y})">
    <circle r="4.6"/>
    <path d="M -1,-2 l 1,-1 l 1,1 M -1,2 l 1,1 l 1,-1"/>
    if part == :tongue { <path d="M -2,-1 l -1,1 l 1,1 M 2,-1 l 1,1 l -1,1"/> }
  </g>
}

view Ripples() {
  <g class="ripples" class.bright={singer.whistle is not none} transform="translate(138 24)">
    for _ in 0..4 { <path d="M 34,-19 A 39,39 0 0 1 34,19"/> }
  </g>
}
