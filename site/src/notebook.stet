// The figures beside the peach. They come from the easel along with each picture.
import ./picture/looks { look_of }
import ./strains { Strain }
import ./survey { Finding, Survey }

var counts = Survey {}
var under_brush = Finding.air

pub fn record(survey: Survey, finding: Finding) {
  @counts = survey
  @under_brush = finding
}

pub view Notebook() {
  <section>
    <h2>"Who holds the skin"</h2>
    <dl>
      for strain in Strain.all {
        <Share
          title={strain.title}
          patches={@counts.held[Int(strain)]}
          color={look_of(strain).skirt}
        />
      }
      <Share title="Salted" patches={@counts.salted} color={0xa9b4bd}/>
      <Share title="Bare" patches={@counts.bare} color={0xf2a065}/>
    </dl>
  </section>
  <section class="under-brush">
    <h2>"Under the brush"</h2>
    <p class="finding" role="status">{@under_brush.describe()}</p>
  </section>
}

view Share(title: Str, patches: Int, color: u32) {
  <div
    style.--share="{100.0 * F64(patches) / F64(max(@counts.total(), 1))}%"
    style.--color="rgb({color >> 16} {(color >> 8) & 255} {color & 255})"
  >
    <dt>{title}</dt>
    <dd>{@counts.percent(patches)}</dd>
  </div>
}
