// One aircraft in the middle of boarding.
import ../rules/aisle { Spot }
import ../rules/bins { BinFill, bags_per_bin }
import ../rules/cabin { seat_count, seat_name }
import ../rules/clock
import ../rules/painting { Painting }
import ../rules/replay { Person, Replay }
import ./aircraft { Aircraft, SeatShape }
import ./layout

pub view Lane(name: Str, painting: Painting, replay: Replay, tick: Size) {
  live scene = replay.scene_at(tick)

  <div class="lane">
    <header>
      <h3>{name}</h3>
      <progress
        aria-label="Seated with {name}"
        value={@scene.seated}
        max={max(@scene.expected, 1)}
      ></progress>
      <span class="seated">"{@scene.seated} of {@scene.expected} seated"</span>
      <span class="checked">"{@scene.bags_checked.with_noun("bag", "bags")} checked"</span>
      if tick >= replay.last_tick() {
        <span class="badge success">"Done in {clock.time(replay.last_tick())}"</span>
      } else if @scene.calling is some(group) {
        <span class="badge calling group-{group}">"Calling group {group}"</span>
      } else {
        <span class="badge">"Gate closed"</span>
      }
    </header>
    <Aircraft apron={36.0} role="img" aria-label="Passengers boarding with {name}">
      <path class="bridge" d={layout.bridge_path()}/>
      <path class="bridge-floor" d={layout.bridge_path()}/>
      <EmptySeats painting={painting}/>
      <OverheadBins bags={@scene.bags_lifted}/>
      for person in @scene.people { <Passenger person={person}/> }
    </Aircraft>
  </div>
}

view EmptySeats(painting: Painting) {
  <g class="empty-seats">
    for seat in 0..seat_count {
      <SeatShape seat={seat} class="group-{painting.group_of(seat)}"/>
    }
  </g>
}

view OverheadBins(bags: [BinFill]) {
  for bin, count in bags key bin {
    <g class="bin" class.full={count == bags_per_bin} transform={layout.bin_point(bin).transform()}>
      <rect class="shelf" x="-46" y="-4.5" width="92" height="9" rx="3"/>
      for place in 0..count {
        <rect class="bag" x={-43.5 + 15.0 * F64(place)} y="-3" width="12" height="6" rx="1.5"/>
      }
    </g>
  }
}

view Passenger(person: Person) {
  live point = if person.spot is some(spot) {
    layout.cell_point(spot.cell)
  } else {
    layout.sitter_point(person.seat)
  }

  <g
    class="person group-{person.group}"
    class.in-aisle={person.spot is not none}
    data-seat={seat_name(person.seat)}
    style.translate="{@point.x}px {@point.y}px"
  >
    if person.spot is some(spot) {
      <circle class="halo {halo(spot)}" r="14"/>
      if person.has_bag_in_hand {
        <rect class="bag" x="-15" y="-1" width="9" height="12" rx="2"/>
      }
    }
    <circle class="body" r="9"/>
    if person.is_in_family { <circle class="family" r="3"/> }
  </g>
}

fn halo(spot: Spot) -> Literal {
  if spot.ticks_left == 0 { return "task-waiting" }
  match spot.task {
    :carrying | :walking => "task-walking"
    :hunting => "task-hunting"
    :stowing => "task-stowing"
    :sitting => "task-sitting"
    :shuffling | :standing => "task-shuffling"
  }
}
