// Houses, in each town's style and in every mixture of the two.
import ../rules/grid { Bank }
import ../rules/trade { Standing }
import ./shapes

pub view Houses(standings: [Standing]) {
  for standing in standings.sorted_by(it => it.house.plot.row) key standing.house.plot.name() {
    plot = standing.house.plot
    <g
      class="house tint-{shapes.variety(plot, 3)}"
      data-plot={plot.name()}
      transform={shapes.on_plot(plot)}
    >
      // A new key makes the house bounce when it borrows something.
      <g class="sprouting" key={standing.house.borrowed()}>
        <Building bank={plot.bank} borrowed={standing.house.borrowed()}/>
      </g>
      if standing.points() > 0 {
        <g class="points" transform="translate(-19 -19)">
          <circle r="8.5"/>
          <text y="4.2">"{standing.points()}"</text>
        </g>
      }
    </g>
  }
}

// A house borrows the far bank's awning and windows first, then adds one of its wings, and at last
// swaps roofs with that wing.
pub view Building(bank: Bank, borrowed: Int) {
  far = bank.opposite()

  if borrowed >= 2 {
    <g class="wing" transform="translate(18 21) scale(0.66)">
      <Walls bank={far}/>
      <Windows bank={far}/>
      <Roof bank={if borrowed >= 3 { bank } else { far }}/>
    </g>
  }
  <g class="body" transform="translate({if borrowed >= 2 { -6 } else { 0 }} 22)">
    <Walls bank={bank}/>
    <Windows bank={if borrowed >= 1 { far } else { bank }}/>
    <Roof bank={if borrowed >= 3 { far } else { bank }}/>
    if borrowed >= 1 { <Awning bank={far}/> }
  </g>
}

view Walls(bank: Bank) {
  <ellipse class="shade" cx="4" rx="20" ry="4.5"/>
  <g class="walls {bank.name}">
    if bank == :west {
      <path d="M-15 0v-27h30V0Z"/>
      <path class="mortar" d="M-14-4h6M-11-8h5M7-5h7M6-10h4"/>
      <path class="door" d="M-3.5 0v-10h7V0Z"/>
    } else {
      <path d="M-15-3v-24h30V-3L7 1H-7Z"/>
      <path class="facet" d="M7 1v-28h8V-3Z"/>
      <path class="facet lit" d="M-7 1v-28h-8V-3Z"/>
      <path class="door" d="M-3.5 1v-7a3.5 4 0 0 1 7 0v7Z"/>
    }
  </g>
}

view Windows(bank: Bank) {
  <g class="windows {bank.name}">
    if bank == :west {
      <path d="M-10-23h7v7h-7ZM3-23h7v7H3ZM-6.5-23v7M6.5-23v7"/>
    } else {
      <path d="M-11-19.5l2-3.5h4l2 3.5-2 3.5h-4ZM3-19.5l2-3.5h4l2 3.5-2 3.5H5Z"/>
    }
  </g>
}

view Roof(bank: Bank) {
  <g class="roof {bank.name}">
    if bank == :west {
      <path class="chimney" d="M7-32v-13h5v13Z"/>
      <path d="M-19-26 0-46 19-26Z"/>
      <path class="facet" d="M0-46 19-26H5Z"/>
      <path class="ribs" d="M-13-31h26M-8-36.5H8"/>
    } else {
      <path d="M-13-27C-23-40-5-42 0-51 5-42 23-40 13-27Z"/>
      <path class="facet" d="M0-51C5-42 23-40 13-27H6C11-38 2-42 0-51Z"/>
      <path class="ribs" d="M-6-28C-11-38-2-42 0-49"/>
      <path class="gilt" d="M-16-28h32v3h-32Z"/>
      <circle class="gilt" cy="-52" r="2"/>
    }
  </g>
}

view Awning(bank: Bank) {
  <g class="awning {bank.name}">
    <path d="M-12-14h24l4 7h-32Z"/>
    <path class="stripes" d="M-7.5-13.4-9.5-7.6M0-13.4v5.8M7.5-13.4l2 5.8"/>
  </g>
}
