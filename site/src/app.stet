import site
import ./stage { Stage }
import ./timeline { Timeline }

const config = site.Config { base: "./", wasm: ["site/src/easel"] }

view Page() {
  <main>
    <Stage/>
    <Timeline/>
  </main>
}
