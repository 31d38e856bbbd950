import site
import ./stage { Stage }

const config = site.Config { base: "./", wasm: ["site/src/easel"] }

view Page() {
  <main>
    <Stage/>
  </main>
}
