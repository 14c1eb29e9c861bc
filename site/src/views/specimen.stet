// A test page that's put through the same losses as a file, so that they can be seen. The style
// sheet does the damage, going by the levels in the data attributes.
import ../rules/quality { Levels }

const title = "Of the Poppy"

const lines: List<Text> = [
  "It groweth wild among",
  "the corn, and flowereth",
  "from May to harvest.",
  "The seed is small and",
  "black, and the juice of",
  "it procureth sleep.",
]

const searched_line = 2

const patches: List<Literal> = [
  "#1b9ad1", "#d6338a", "#f4d823", "#d2352b", "#2f9a4c", "#2b3f9e", "#ffffff", "#8a8a8a",
]

pub view Comparison(children: view()) {
  <div class="comparison">
    children()
    <small>"Pictured on a test page, not on the file itself."</small>
  </div>
}

pub view Specimen(levels: Levels, caption: Str) {
  <figure
    class="specimen"
    data-resolution={levels.resolution}
    data-color={levels.color}
    data-detail={levels.detail}
    data-margins={levels.margins}
  >
    <svg viewBox="0 0 240 180" aria-hidden="true">
      if levels.resolution > 0 {
        <g class="cropped"><g class="degraded"><Scan/></g></g>
      } else if levels.text > 0 {
        <g class="typescript"><Writing/></g>
      }
      if levels.text > 0 {
        <rect class="found" x="111" y={61 + 14 * searched_line} width="104" height="14" rx="2"/>
      }
    </svg>
    <figcaption>{caption}</figcaption>
  </figure>
}

view Scan() {
  <rect width="240" height="180" fill="#2b2a28"/>
  for at, color in patches key at {
    <rect x={48 + 18 * at} y="168" width="17" height="8" fill={color}/>
  }
  <path d="M9 8 120 6 231 9 232 163 118 164 8 162Z" fill="url(#specimen-paper)"/>
  <text class="marginal" x="150" y="158">"ex libris J. Ashcombe"</text>
  <rect x="22" y="20" width="198" height="128" fill="none" stroke="#8c2f22" stroke-width="0.7"/>
  <Poppy/>
  <Writing/>
}

view Writing() {
  <text class="title" x="113" y="50">{title}</text>
  for at, line in lines key at {
    <text class="line" x="113" y={72 + 14 * at}>{line}</text>
  }
}

view Poppy() {
  <g stroke="#2c2418" stroke-width="0.6" stroke-linejoin="round">
    <path
      d="M64 143C60 118 68 96 64 70M63 128C76 116 96 108 94 88"
      fill="none"
      stroke="#3d6132"
      stroke-width="1.8"
    />
    <path
      d="M63 136C48 136 34 124 30 106L39 111 38 101 47 111 49 102C56 112 62 122 63 136Z"
      fill="#6c9a4e"
    />
    <path
      d="M64 141C76 142 92 138 102 124L93 126 95 118 85 125 84 119C74 125 67 132 64 141Z"
      fill="#4f8248"
    />
    <path d="M62 134 37 110M66 139 95 124" fill="none"/>
    <ellipse cx="94" cy="84" rx="5" ry="7" fill="#4a7fa8"/>
    for turn in 0..5 {
      <g transform="rotate({turn * 72} 64 58)">
        <path
          d="M64 58C44 50 42 30 56 29 60 26 68 26 72 29 86 30 84 50 64 58Z"
          fill="url(#specimen-petal)"
        />
        <path d="M62 50 55 35M64 49V33M66 50 73 35" fill="none" stroke-width="0.35"/>
      </g>
    }
    <circle cx="64" cy="58" r="7" fill="#23203a"/>
    <circle cx="64" cy="58" r="4" fill="#e3b93c" stroke-dasharray="1 1"/>
  </g>
}

// Every specimen refers to these, so the page draws them once.
pub view Filters() {
  <svg class="definitions" aria-hidden="true">
    <radialGradient id="specimen-paper" r="0.75">
      <stop offset="0.3" stop-color="#f8efd8"/><stop offset="1" stop-color="#dcc393"/>
    </radialGradient>
    <linearGradient id="specimen-petal" x2="0" y2="1">
      <stop offset="0" stop-color="#f0703f"/><stop offset="1" stop-color="#a81822"/>
    </linearGradient>
    <Compression
      id="specimen-light"
      strength={1.2}
      tones="0 .09 .16 .22 .28 .34 .41 .47 .53 .59 .66 .72 .78 .84 .91 .97"
    />
    <Compression id="specimen-heavy" strength={2.6} tones="0 .19 .31 .44 .56 .69 .81 .94"/>
  </svg>
}

// Ragged edges and bands of tone stand for what a lossy format does.
view Compression(id: HtmlName, strength: F64, tones: Literal) {
  <filter id={id} color-interpolation-filters="sRGB">
    <feTurbulence baseFrequency="0.35" numOctaves="1" type="fractalNoise"/>
    <feDisplacementMap
      in="SourceGraphic"
      scale={strength}
      xChannelSelector="R"
      yChannelSelector="G"
    />
    <feComponentTransfer>
      <feFuncR type="discrete" tableValues={tones}/>
      <feFuncG type="discrete" tableValues={tones}/>
      <feFuncB type="discrete" tableValues={tones}/>
    </feComponentTransfer>
  </filter>
}
