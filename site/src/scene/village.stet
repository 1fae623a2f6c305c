// The parts of the picture that never change: the hills, the houses and the green.

pub view Village() {
  <path fill="#a3c4a8" d="M0 226Q110 178 250 216T520 212T900 200V430H0Z"/>
  <path fill="#86b578" d="M0 246Q170 214 340 246T660 238T900 240V430H0Z"/>
  for (x, y) in [(24, 280), (138, 268), (300, 270), (498, 276), (668, 266), (878, 282)] key x {
    <Tree x={x} y={y}/>
  }
  <path fill="#a5cb76" d="M0 284Q450 270 900 284V430H0Z"/>
  <path fill="#e6d6a8" d="M0 289Q450 276 900 289v10Q450 286 0 299Z"/>
  <Church/>
  <Cottage x={80} wall="#fbf1dc" roof="#c9a25c"/>
  <Cottage x={368} wall="#f3cdbd" roof="#8d5a4a"/>
  <Cottage x={566} wall="#fbf1dc" roof="#b8563f"/>
  <Cottage x={722} wall="#d5e4ea" roof="#5d6880"/>
  <Cottage x={816} wall="#f8e3a9" roof="#c9a25c"/>
  <ellipse fill="#8db865" cx="745" cy="331" rx="112" ry="23"/>
  <ellipse fill="#8cc5e2" cx="745" cy="330" rx="104" ry="18"/>
}

view Tree(x: Int, y: Int) {
  <g transform="translate({x} {y})">
    <path fill="#74543a" d="M-3 6v-34h6v34Z"/>
    <circle fill="#4d8656" cx="-11" cy="-32" r="16"/>
    <circle fill="#4d8656" cx="12" cy="-33" r="16"/>
    <circle fill="#5f9a5f" cy="-47" r="19"/>
  </g>
}

view Cottage(x: Int, wall: Literal, roof: Literal) {
  <g transform="translate({x} 285)">
    <path fill="#96604a" d="M14-66h9v20h-9Z"/>
    <path fill={wall} d="M-34 0v-34h68V0Z"/>
    <path fill={roof} d="M-40-31l13-26h54l13 26Z"/>
    <path fill="#4b6a62" d="M-6 0v-17a6 6 0 0 1 12 0V0Z"/>
    <path class="window" d="M-26-23h12v12h-12ZM14-23h12v12H14Z"/>
    <path stroke={wall} d="M-20-23v12m-6-6h12M20-23v12m-6-6h12"/>
  </g>
}

view Church() {
  <g transform="translate(190 285)">
    <path fill="#e4ddcc" d="M10 0v-36h74V0Z"/>
    <path fill="#6f7890" d="M10-58h66l13 24H10Z"/>
    <path fill="#f0eadb" d="M-16 0v-72h32V0Z"/>
    <path fill="#5d6880" d="M-20-70 0-114 20-70Z"/>
    <path fill="#7a4526" d="M-7 0v-18a7 7 0 0 1 14 0V0Z"/>
    <circle fill="white" stroke="#5d6880" cy="-54" r="7"/>
    <path fill="none" stroke="#22334a" d="M0-59v5h4"/>
    for x in [26, 45, 64] { <path class="window" d="M{x}-10v-12a4.5 4.5 0 0 1 9 0v12Z"/> }
  </g>
}
