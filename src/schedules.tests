type Few = Int where 0 <= it <= 3
type Step = book(link: Few, minute: Few) | take_due(minute: Few) | drop(link: Few)

fn link(number: Int) -> Link { Link { address: "https://x.example/{number}" } }
fn minute(count: Int) -> Moment { Moment.epoch() + 1m * count }

test "links fall due by their latest bookings, and in that order if they tie" (steps: List<Step>) {
  var schedule = Schedule.new(), booked = List<(Link, Moment)>()
  for step in steps {
    match step {
      :book(number, at) => {
        schedule.book(link(number), minute(at))
        booked.retain(((other, _)) => other != link(number))
        booked.push((link(number), minute(at)))
        booked.sort_by(((_, due_at)) => due_at)
      }
      :take_due(now) => {
        is_due = booked.first() is some((_, at)) and at <= minute(now)
        expect schedule.take_due(minute(now)) == if is_due { booked.remove(0).0 } else { none }
      }
      :drop(number) => {
        schedule.retain(other => other != link(number))
        booked.retain(((other, _)) => other != link(number))
      }
    }

    expect schedule.is_empty() == booked.is_empty()
    expect schedule.first_due_at() == booked.first()?.1
    for (each_link, at) in booked { expect schedule.due_at(each_link) == at }
  }
}
