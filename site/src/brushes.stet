// The palette, from which the painter picks a brush and its width.
import ./picture/looks { look_of }
import ./strains { Strain, are_rivals }
import ./stroke { Brush, Radius }

pub table Width | title: Str | radius: Radius {
  fine          | "Fine"     | 3
  medium        | "Medium"   | 10
  broad         | "Broad"    | 24
}

pub var chosen = Brush.mold(:verdigris)
pub var width = Width.medium

pub fn choose(brush: Brush) { @chosen = brush }

table character_of(strain: Strain) -> Str {
  :verdigris => "steady, beaded with dew"
  :veil      => "fastest, long and wispy"
  :bishop    => "slow, deep velvet"
  :ink       => "slowest, tight rings"
  :sulfur    => "quick and powdery"
}

pub view Brushes() {
  <section class="brushes" aria-label="Brushes">
    <div class="molds">
      for strain in Strain.all {
        <BrushButton brush={:mold(strain)} title={strain.title} note={character_of(strain)}>
          <Rings strain={strain}/>
        </BrushButton>
      }
    </div>
    <div class="treatments">
      <BrushButton brush={:salt} title="Salt" note="nothing ever grows here"><Grains/></BrushButton>
      <BrushButton brush={:bruise} title="Bruise" note="mold runs twice as fast">
        <Thumbprint/>
      </BrushButton>
      <BrushButton brush={:cloth} title="Cloth" note="wipes off that day’s salt">
        <Linen/>
      </BrushButton>
    </div>
    <div class="segmented" role="group" aria-label="Brush width">
      for choice in Width.all {
        <button aria-pressed={@width == choice} on.click={@width = choice}>{choice.title}</button>
      }
    </div>
  </section>
}

view BrushButton(brush: Brush, title: Str, note: Str, children: view()) {
  <button class="plain brush" aria-pressed={@chosen == brush} on.click={choose(brush)}>
    <svg viewBox="-20 -20 40 40" aria-hidden="true">children()</svg>
    <span class="title">{title}</span>
    <small>{note}</small>
    if (brush, @chosen) is (:mold(strain), :mold(picked)) and strain != picked {
      if are_rivals(strain, picked) {
        <span class="relation rival">"rival"</span>
      } else {
        <span class="relation friend">"friend"</span>
      }
    }
  </button>
}

// A small colony, three nights old.
view Rings(strain: Strain) {
  look = look_of(strain)

  <circle r="18" fill="none" stroke="#fffaf0" stroke-width="4" stroke-dasharray="0.5 0.7 0.3 0.9"/>
  <Ring radius={13} width={8} color={look.skirt}/>
  <Ring radius={5} width={10} color={look.heart}/>
  for night, color in look.rings key night {
    <Ring radius={4 + 5 * night} width={2} color={color}/>
  }
}

view Ring(radius: Int, width: Int, color: u32) {
  <circle
    r={radius}
    fill="none"
    stroke-width={width}
    stroke="rgb({color >> 16} {(color >> 8) & 255} {color & 255})"
  />
}

view Grains() {
  <circle r="18" fill="#e0a583"/>
  for grain in 1..=26 {
    // Turning each by the golden angle spreads them evenly.
    <rect
      x={2.6 * F64(grain).sqrt()}
      width="2.4"
      height="2.4"
      fill="white"
      transform="rotate({137.5 * F64(grain)})"
    />
  }
}

view Thumbprint() {
  <circle r="18" fill="#ee9158"/>
  for size in [7, 10, 13] {
    <ellipse rx={size - 2} ry={size} fill="#5e2c20" opacity="0.35" transform="rotate(30)"/>
  }
}

// A square of striped linen, with one corner turned back.
view Linen() {
  <circle r="18" fill="#e0a583"/>
  <g transform="rotate(-12)">
    <path d="M-11 -11 H11 V3 L3 11 H-11 Z" fill="#f6efe2"/>
    <path
      d="M-7.5 -11 V11 M-4.5 -11 V11 M-11 -7.5 H11 M-11 -4.5 H11"
      stroke="#5f86ab"
      stroke-width="1.3"
      opacity="0.8"
    />
    <path d="M11 3 H3 V11 Z" fill="#cbbda6"/>
  </g>
}
