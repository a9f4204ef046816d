// Draws the farm, the villages and the market. Each stands on the origin of its own group.
import ./country { Country }
import ./roads { Village }

pub view Buildings(country: Country) {
  <g class="buildings">
    <g transform="translate({country.farm.svg()})"><Farm/></g>
    for village, site in country.sites key village {
      <g class="village-{village}" transform="translate({site.at.svg()})">
        <ellipse class="yard" cy="-4" rx="60" ry="25"/>
        <g transform="translate(0 -14)"><Landmark village={village}/></g>
        <g transform="translate(-35 -8)"><Cottage/></g>
        <g transform="translate(35 -7) scale(-0.9 0.9)"><Cottage/></g>
      </g>
    }
    <g transform="translate({country.market.svg()})"><Market/></g>
  </g>
}

view Cottage() {
  <path class="stone" d="M-11-22v-12h5v12"/>
  <path class="wall" d="M-14 0v-17h28V0Z"/>
  <path class="roof" d="M-18-16l7-14h22l7 14Z"/>
  <path class="opening" d="M3 0v-11h6V0ZM-9-6v-5h6v5Z"/>
}

view Landmark(village: Village) {
  match village % 4 {
    0 => <Church/>
    1 => <Windmill/>
    2 => <Tower/>
    else => <Inn/>
  }
}

view Church() {
  <path class="wall" d="M-11 0v-34h22V0Z"/>
  <path class="roof" d="M-14-33L0-62l14 29Z"/>
  <path class="opening" d="M-4 0v-9a4 4 0 0 1 8 0V0ZM-3-21v-4a3 3 0 0 1 6 0v4Z"/>
}

view Windmill() {
  <path class="wall" d="M-14 0l5-34H9L14 0Z"/>
  <path class="roof" d="M-11-33a11 13 0 0 1 22 0Z"/>
  <path class="opening" d="M-4 0v-8a4 4 0 0 1 8 0V0Z"/>
  <g transform="translate(0 -37)">
    <path class="sails" d="M0 0v-26h7v19H0M0 0h26v7H7V0M0 0v26h-7V7h7M0 0h-26v-7h19v7"/>
  </g>
}

view Tower() {
  <path class="roof" d="M0-40v-22l17 5-17 6"/>
  <path class="stone" d="M-13 0v-44h6v5h4v-5h6v5h4v-5h6V0Z"/>
  <path class="opening" d="M-5 0v-9a5 5 0 0 1 10 0V0ZM-1.5-23v-8h3v8Z"/>
}

view Inn() {
  <path class="wall" d="M-15 0v-36h30V0ZM-15-18h30M-15-18L0-36l15 18"/>
  <path class="roof" d="M-20-34L0-56l20 22Z"/>
  <path class="opening" d="M-4 0v-12h8V0Z"/>
}

view Farm() {
  <path class="soil" d="M-68 40h58l-5 44h-58Z"/>
  for i in 0..6 {
    <g transform="translate({-57 + i % 3 * 17 - i / 3 * 2} {55 + i / 3 * 20})"><Onion/></g>
  }
  <ellipse class="yard" cy="-4" rx="56" ry="24"/>
  <path class="hay" d="M22-10a14 24 0 0 1 28 0Z"/>
  <path class="barn" d="M-36-10v-28l10-16 18-9 18 9 10 16v28Z"/>
  <path class="barn-door" d="M-19-12v-21H3v21Zl22-21M3-12l-22-21M-11-43v-6h6v6Z"/>
}

pub view Onion() {
  <path class="shoots" d="M0-6l-3-6M0-6l3-7"/>
  <path class="bulb" d="M0-7C1-4 6-3 6 1S2 5.5 0 5.5-6 5-6 1-1-4 0-7Z"/>
}

view Market() {
  <ellipse class="yard" cy="-4" rx="62" ry="25"/>
  <path class="awning" d="M0-62v-18l15 4-15 6"/>
  <path class="wall" d="M-17-16v-30h34v30Z"/>
  <path class="awning" d="M-22-45L0-64l22 19Z"/>
  for x in [-30, 30] {
    <g transform="translate({x} -6)">
      <path class="hay" d="M-18 0v-26v16h36v-16V0Z"/>
      <path class="wall" d="M-22-23l5-14h34l5 14Z"/>
      <path class="awning" d="M-22-23l5-14h7l-3 14ZM-4-23l1-14h6l1 14ZM22-23l-5-14h-7l3 14Z"/>
    </g>
  }
}
