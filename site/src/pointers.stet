// The followed team's mark and pointers. They're markup, so that they can lie over the panels.
import icons { Icon }
import ./compass { Compass, Pointer }

// Four still arcs can't be taken for the rings that spread from a whiff or round a straggler.
pub view Mark(compass: Compass) {
  (red, green, blue) = compass.smell.bytes()

  <svg class="mark" aria-hidden="true" style.color="rgb({red} {green} {blue})">
    <g transform="translate({compass.at.x} {compass.at.y})">
      <circle class="edge" r={compass.radius} pathLength="40"/>
      <circle r={compass.radius} pathLength="40"/>
    </g>
  </svg>
}

pub view Pointers(compass: Compass) {
  (red, green, blue) = compass.smell.bytes()

  <svg class="pointers" style.color="rgb({red} {green} {blue})">
    if compass.door is some(door) {
      <g
        class="to-door"
        role="img"
        aria-label="The way to its door"
        transform="translate({door.at.x} {door.at.y}) rotate({door.degrees})"
      >
        <path d="M 16 0 L 3.5 8.8 A 11 11 0 1 1 3.5 -8.8 Z"/>
        <g transform="translate(-3 0) rotate({-door.degrees}) translate(-7 -7)">
          <Icon name={icons.house} width="14" height="14"/>
        </g>
      </g>
    }
    if compass.ribbon is some(ribbon) {
      <g
        class="to-ribbon"
        role="img"
        aria-label="The way to its ribbon"
        transform="translate({ribbon.at.x} {ribbon.at.y}) rotate({ribbon.degrees})"
      >
        <path d="M 14 0 L 1 8.5 L 4 0 L 1 -8.5 Z"/>
        <circle cx="-2" r="3"/>
        <circle cx="-9" r="2.3"/>
      </g>
    }
  </svg>
}
