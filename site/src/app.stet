import site
import widgets/dialog
import widgets/toasts
import ./brushes { Brushes }
import ./gallery { Gallery }
import ./help { Help }
import ./keys
import ./notebook { Notebook }
import ./stage { Stage }
import ./timeline { Timeline }
import ./toolbar { Toolbar }
import ./unreadable { UnreadableNotices }

const config = site.Config { base: "./", wasm: ["site/src/easel"] }

view Page() {
  <main class="dark" on.keydown={keys.press(event)}>
    <header>
      <h1>"Painting a Peach " <em>"with Mold"</em></h1>
      <p>
        "Your strokes are spores, and each night leaves a ring. Friends merge. Rivals leave a bare seam."
      </p>
      <Help/>
    </header>
    <Brushes/>
    <Stage/>
    <Timeline/>
    <aside>
      <Toolbar/>
      <Gallery/>
      <Notebook/>
    </aside>
    <UnreadableNotices/>
    <dialog.ConfirmDialog/>
    <toasts.ToastList/>
  </main>
}
