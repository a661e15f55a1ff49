// Streets, and the wells that they start from.
import ../rules/grid { Bank, Plot }
import ./shapes

// A dot on every street, and a stroke between every two that touch.
fn paving(streets: [Plot]) -> Text {
  var path = ""
  for i, street in streets {
    path.add(shapes.through([street, street]))
    for other in streets[..i] {
      if street.touches(other) { path.add(shapes.through([other, street])) }
    }
  }

  path
}

pub view Streets(streets: [Plot], wells: [Plot]) {
  for bank in Bank.all {
    path = paving(streets.filter(street => street.bank == bank))
    <g class="streets {bank.name}">
      <path class="curb" d={path}/>
      <path class="paving" d={path}/>
      <path class="cobbles" d={path}/>
    </g>
  }
  for well in wells key well.name() {
    <g class="well {well.bank.name}" transform={shapes.on_plot(well)}>
      if well.bank == :west {
        <path class="plaza" d="M-19-19h38v38h-38Z"/>
        <path class="basin" d="M-8-8h16v16h-16Z"/>
      } else {
        <path class="plaza" d="M22 0 11 19H-11L-22 0-11-19H11Z" transform="rotate(5)"/>
        <path class="basin" d="M10 0 5 8.7H-5L-10 0-5-8.7H5Z" transform="rotate(5)"/>
      }
      <circle r="2" fill="white"/>
    </g>
  }
}
