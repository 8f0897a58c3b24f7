// The pad that an example is drawn on, and its inks.
import icons { Icon }
import ./brush { Feature }
import ./curve { Curve, curve_size }
import ./desk
import ./geometry { Spot }
import ./hand { Device, Hand }
import ./ink { Ink }
import ./keys { gesture_of, keyboard }
import ./pointer { path_under, spot_under }
import ./sketch { Point, Stroke, pad_size, spaced_out, spot_of }
import ./sketchbook { most_example_strokes }

table PadTool | key_help: Str {
  draw        | "Arrows move the pen. Enter lowers or lifts it."
  erase       | "Arrows move the eraser. Enter erases."
  mark        | "Arrows move the tool. Enter marks or unmarks."
}

fn points_text(points: [Point]) -> Text {
  // Repeating the first point makes a dot show.
  (points[..1] + points).map(point => "{point.x},{point.y}").join(" ")
}

fn point_near(spot: Spot) -> Point { Point.near(spot.x, spot.y) }

table device_of(is_pen: Bool, is_touch: Bool) -> Device {
  true | _    => :pen
  _    | true => :touch
  _    | _    => :mouse_or_keys
}

// With `shows_matches`, each part has its own color, which is the same in every example.
pub view Drawing(features: [Feature], shows_matches: Bool) {
  for feature in features key feature.part {
    points = points_text(feature.stroke.points)
    hue = feature.part * 137 % 360
    if feature.stroke.is_marked { <polyline class="marked" points={points}/> }
    if feature.is_rare { <polyline class="halo" points={points}/> }
    if shows_matches {
      <polyline
        class="line"
        class.unfilled={not feature.is_loop}
        points={points}
        stroke="hsl({hue} 70% 38%)"
        fill="hsl({hue} 70% 84%)"
      />
    } else {
      <polyline
        class="line"
        class.unfilled={not feature.is_loop}
        points={points}
        stroke={feature.stroke.ink.line}
        fill={feature.stroke.ink.wash}
      />
    }
  }

  // The stars go last, so that no shape hides one.
  for feature in features key feature.part {
    if not feature.stroke.is_marked { continue }
    at = star_spot(feature.stroke)
    <path
      class="star"
      transform="translate({at.x} {at.y}) scale(0.8)"
      d="M0-19l5.6 11.3 12.5 1.8-9 8.8 2.1 12.5-11.2-5.9-11.2 5.9 2.1-12.5-9-8.8 12.5-1.8z"
    />
  }
}

// A third of the way along, which keeps it clear of the places where parts meet.
fn star_spot(stroke: Stroke) -> Spot { Curve.through(stroke.points).points[curve_size / 3] }

pub view Pad(shows_matches: Bool) {
  var chosen_ink = Ink.clover
  var tool = PadTool.draw
  var hand = Hand()
  var nib = Point { x: 200, y: 200 }
  live wet = @hand.wet

  // A stroke belongs to the page that it began on, and a new page is for drawing on.
  task start_page {
    restart on desk.in_hand.serial, desk.book.open, desk.book.pages.size

    @hand.drop_stroke()
    @tool = :draw
  }

  fn toggle(chosen: PadTool) {
    @tool = if @tool == chosen { :draw } else { chosen }
  }

  fn press(pointer: Int, device: Device, at: Point) {
    draws = @tool == :draw and desk.book.page().size < most_example_strokes
    if not @hand.press(pointer, device, at, draws) { return }
    match @tool {
      :draw => {}
      :erase => desk.erase_at(at)
      :mark => desk.toggle_mark_at(at)
    }
  }

  fn lift(pointer: Int) {
    line = @hand.lift(pointer) else return
    desk.draw(Stroke { points: line.points, ink: @chosen_ink }.thinned())
  }

  // What the keys have drawn is kept, but a stray press of one leaves no dot.
  fn leave_keys() {
    if @wet?.pointer == keyboard and @wet?.points.size == 1 { @hand.drop_stroke() }
    lift(keyboard)
  }

  fn follow_key(event: KeyEvent) {
    gesture = gesture_of(event) else return
    event.prevent_default()
    match gesture {
      :move(way) => {
        @nib = point_near(spot_of(@nib) + way * 10.0)
        @hand.drag(keyboard, @nib)
      }
      :press if event.repeat => {}
      :press => if @wet is none { press(keyboard, :mouse_or_keys, @nib) } else { lift(keyboard) }
    }
  }

  <svg
    class="pad"
    class.picking={@tool != :draw}
    viewBox="0 0 {pad_size} {pad_size}"
    role="application"
    aria-label="Drawing pad"
    aria-description={@tool.key_help}
    tabindex="0"
    on.pointerdown={
      leave_keys()
      if event.button == 0 {
        press(event.id, device_of(event.pen, event.touch), point_near(spot_under(event, pad_size)))
      }
    }
    on.pointermove={
      for spot in path_under(event, pad_size) { @hand.drag(event.id, point_near(spot)) }
    }
    on.pointerup={lift(event.id)}
    on.pointercancel={_ = @hand.lift(event.id)}
    on.keydown={follow_key(event)}
    on.keydown.escape={@hand.drop_stroke()}
    on.blur={leave_keys()}
  >
    if desk.book.open > 0 and desk.book.page().size < desk.book.pages[0].size {
      for i, stroke in desk.book.pages[0] key i {
        <polyline class="tracing" points={points_text(stroke.points)}/>
      }
    }
    if desk.book.page().is_empty() and @wet is none { <text x="200" y="34">"Draw one here"</text> }
    <Drawing
      features={desk.learned.value.features_on(desk.book.pages, desk.book.open)}
      shows_matches={shows_matches}
    />
    if @wet is some(line) {
      <polyline
        class="unfilled"
        points={points_text(spaced_out(line.points))}
        stroke={@chosen_ink.line}
      />
    }
    <g class="for-keys">
      <circle cx={@nib.x} cy={@nib.y} r="7"/>
      <text x="200" y="392">{@tool.key_help}</text>
    </g>
  </svg>
  <div class="inks" role="group" aria-label="Ink">
    for choice in Ink.all {
      <button
        class="plain swatch"
        aria-label={choice.label}
        data-tip={choice.label}
        aria-pressed={choice == @chosen_ink and @tool == :draw}
        style.background-color={choice.wash}
        style.border-color={choice.line}
        on.click={
          @chosen_ink = choice
          @tool = :draw
        }
      ></button>
    }
  </div>
  <div class="toolbar">
    <button
      class="ghost small"
      data-tip="Click a stroke to erase it"
      aria-pressed={@tool == :erase}
      on.click={toggle(:erase)}
    >
      <Icon name={icons.eraser}/>"Eraser"
    </button>
    <button
      class="ghost small"
      data-tip="Click a stroke to mark or unmark it"
      aria-pressed={@tool == :mark}
      on.click={toggle(:mark)}
    >
      <Icon name={icons.star}/>"Mark rare"
    </button>
  </div>
}
