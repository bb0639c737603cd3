// The two canvases. The one behind is painted once for each level and size, or again if it's wiped,
// and the one in front on every frame.
import browser
import ./camera { Camera, Frame }
import ./choices
import ./double_tap
import ./game { Game, next_pull }
import ./hints
import ./links
import ./pick { Pick }
import ./picture/crew { Crew }
import ./picture/motion { Motion }
import ./picture/pen { Pen }
import ./picture/scene { Guides, Scene }
import ./picture/scenery { Scenery }
import ./point { Point }
import ./pointer
import ./session { Playing }
import ./words

live scenery: Scenery? = session.level.map(level => Scenery(level))

live scenery_seed: Int = match session.picked {
  :listed(number) => number
  :wild(name) => name.number
}

live current_guides: Guides? = session.playing.map(playing => Guides {
  seams: session.seams,
  next_seam: session.next_seam,
  forecast: choices.forecast(playing.with_chain(pointer.aiming?.chain)),
  aim: pointer.aiming,
  hint: hints.pointed_chain,
  chamber: session.largest_chamber,
  is_won: session.is_won,
})

// Sizes a canvas for the screen, clears it, and returns a pen that draws in the picture's units.
fn fresh_pen(canvas: HTMLCanvasElement, frame: Frame) -> Pen? {
  size = size_of(canvas)
  ratio = window.device_pixel_ratio
  (width, height) = ((size.x * ratio).to_int_clamped(1), (size.y * ratio).to_int_clamped(1))
  if canvas.width != width { canvas.width = width }
  if canvas.height != height { canvas.height = height }

  pen = try canvas.get_context("2d")
  pen.reset_transform()
  pen.clear_rect(0, 0, width, height)
  camera = Camera(frame, size)
  zoom = camera.zoom * ratio
  pen.set_transform(zoom, 0, 0, zoom, camera.origin.x * ratio, camera.origin.y * ratio)
  pen.line_cap = :round
  pen.line_join = :round
  pen
}

fn size_of(canvas: HTMLCanvasElement) -> Point {
  Point { x: F64(canvas.client_width), y: F64(canvas.client_height) }
}

// All that decides what the canvas behind should show.
data Painting { picked: Pick, size: Point, pixel_ratio: F64 }

fn painting_for(canvas: HTMLCanvasElement) -> Painting {
  Painting { picked: session.picked, size: size_of(canvas), pixel_ratio: window.device_pixel_ratio }
}

view Backdrop() {
  var painted: Painting? = none

  fn keep_painted(canvas: HTMLCanvasElement) {
    // If the browser loses the canvas, it gives it back empty.
    canvas.on_contextrestored(_ => @painted = none)
    loop {
      wanted = painting_for(canvas)
      if @painted != wanted {
        paint_scenery(canvas)
        @painted = wanted
      }

      _ = await Window.next_frame()
    }
  }

  <canvas aria-hidden="true" on.mount={await keep_painted(element)}></canvas>
}

fn paint_scenery(canvas: HTMLCanvasElement) {
  if @scenery is some(scenery) and fresh_pen(canvas, scenery.frame) is some(pen) {
    scenery.draw(pen, @scenery_seed, Camera(scenery.frame, size_of(canvas)).zoom)
  }
}

// Starts afresh for each branch, since the picture keeps a spring for each leaf.
fn animate(canvas: HTMLCanvasElement) {
  loop {
    if session.playing is some(playing) and @scenery is some(scenery) {
      await animate_branch(canvas, playing, scenery)
    } else {
      _ = await Window.next_frame()
    }
  }
}

// Returns when another branch is chosen.
fn animate_branch(canvas: HTMLCanvasElement, opened: Playing, scenery: Scenery) {
  var motion = Motion(opened.game().branch), refusal_count = session.refusal_count
  var crew = Crew(opened.game(), scenery.blades, motion)
  var last_frame: F64? = none
  loop {
    now = await Window.next_frame()
    if session.picked != opened.picked { return }
    (some(game), some(guides)) = (session.game, @current_guides) else return

    // A hidden tab gets no frames, so a long gap counts as a short one.
    seconds = min(now - (last_frame else now), 100.0) / 1000.0
    last_frame = now
    if refusal_count != session.refusal_count { show_snag(edit motion, game) }
    refusal_count = session.refusal_count
    motion.advance(game.branch, seconds)
    crew.advance(game, scenery.blades, motion, seconds)
    if Window.matches_media("(prefers-reduced-motion: reduce)") {
      motion = Motion(game.branch)
      crew = Crew(game, scenery.blades, motion)
    }

    pen = fresh_pen(canvas, scenery.frame) else continue
    zoom = Camera(scenery.frame, size_of(canvas)).zoom
    Scene { scenery, game, guides, motion, crew, zoom }.draw(pen)
  }
}

fn show_snag(edit motion: Motion, game: Game) {
  if session.refusal is some(:snagged(_)) and game.chain is some(held) {
    motion.tug(game.branch, next_pull(game.branch, held))
  }
}

fn place_of(event: PointerEvent, frame: Frame) -> Point {
  camera = Camera(frame, Point { x: event.width, y: event.height })
  camera.to_picture(Point { x: event.x, y: event.y })
}

pub view Stage() {
  <div class="stage">
    if session.game is some(game) and @scenery is some(scenery) {
      <Canvases game={game} frame={scenery.frame}/>
    } else {
      <span class="spinner" aria-hidden="true"></span>
    }
    if links.has_bad_link {
      <p class="bad-link" role="alert">"That link isn't a branch."</p>
    }
  </div>
}

view Canvases(game: Game, frame: Frame) {
  <Backdrop/>
  <canvas
    id="branch"
    role="img"
    aria-label="The branch. {words.leaves(game.branch)}"
    tabindex="0"
    class.over-control={pointer.is_over_control}
    on.mount={await animate(element)}
    on.pointerdown={
      if event.button == 0 and not double_tap.is_second_half(event) {
        pointer.go_down(event.id, place_of(event, frame))
      }
    }
    on.pointermove={pointer.move(event.id, place_of(event, frame))}
    on.pointerup={pointer.go_up(event.id, place_of(event, frame))}
    on.pointercancel={pointer.interrupt(event.id)}
    on.keydown.space.prevent={session.play(:haul)}
  ></canvas>
}
