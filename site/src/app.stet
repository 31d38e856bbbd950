import browser
import site
import worker
import ./easel { Easel }
import ./picture/pixels
import ./still_life

const config = site.Config { base: "./", wasm: ["site/src/easel"] }

fn show_peach(canvas: HTMLCanvasElement) {
  pen = canvas.get_context("2d") else return
  var kept = await worker.keep(() => Easel()) else return
  still_life.draw(pen, await kept.run(it => it.picture()))
}

view Page() {
  <main>
    <canvas
      width={pixels.width}
      height={pixels.width}
      role="img"
      aria-label="A peach"
      on.mount={await show_peach(element)}
    ></canvas>
  </main>
}
