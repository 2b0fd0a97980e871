// Puts what the program has worked in the model's terms.
import ./fabric { Course, Fabric }
import ./hook { Place }
import ./model { Foot, Made, Row }
import ./pattern { Form }

pub fn rows_of(work: Fabric) -> List<Row> {
  List.filled_by(work.courses.size, number => {
    row_of(work.courses[number], work.courses[max(number - 1, 0)], work.start.form())
  })
}

fn row_of(course: Course, below: Course, form: Form) -> Row {
  var made = course.stitches.map(stitch => Made {
    symbol: stitch.symbol,
    feet: stitch.feet.map(place => foot_of(place, below, form)),
    grip: stitch.grip,
  })

  for index in course.picots { made[index].has_picot = true }
  Row {
    made,
    travel: course.travel.map(place => foot_of(place, below, form)),
    chains_before: course.chains_before,
    chains_after: course.chains_after,
    is_joined: course.is_joined,
  }
}

fn foot_of(place: Place, below: Course, form: Form) -> Foot {
  if place.kind is :ring { return :ring }
  at = List.filled_by(
    place.last + 1 - place.first,
    step => below.index_at(place.first + step, form),
  )
  match (place.kind, at) {
    (:stitch, [index]) => :stitch(index)
    (:chain, [index]) => :chain(index)
    (:space, _) => :space(at)
    (:gap, [behind, next]) => :gap(behind, next)
    else => panic("{place} is the wrong size")
  }
}
