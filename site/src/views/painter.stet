// The cabin that's painted on.
import ../rules/cabin { seat_count }
import ../state/plans
import ./aircraft { Aircraft, SeatShape }

pub view Painter() {
  <section class="panel" aria-label="Boarding groups">
    <Aircraft id="painter" role="group" aria-label="Seats to paint">
      for seat in 0..seat_count {
        group = plans.open_plan.painting.group_of(seat)
        <SeatShape seat={seat} label="{group}" id="seat-{seat}" class="group-{group}"/>
      }
    </Aircraft>
  </section>
}
