// The page: the stream fills the window.
import browser
import ./page/session

view Page() {
  <main>
    <canvas
      role="img"
      aria-label="A clear stream, seen from above, with stones and an old boot in it."
      on.mount={session.show_on(element)}
      on.pointerdown={session.press(event)}
      on.pointermove={session.move(event)}
      on.pointerup={session.release()}
      on.pointercancel={session.release()}
    ></canvas>
    if session.has_gpu == false { <p>"This page needs WebGPU."</p> }
  </main>
}
