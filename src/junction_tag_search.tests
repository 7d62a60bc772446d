import random
import ./dots { Dot }

fn request(dot: Point, width: F64 = 30.0) -> Request {
  Request { dot, full: point(width, 4.2), brief: point(14, 4.2) }
}

fn arranged(requests: [Request]) -> List<Callout>? {
  var board = Board(:a5)
  for asked in requests { board.add_dot(Dot { kind: :junction, place: asked.dot }) }
  arrange(edit board, requests)
}

// Tries many places along each leader, and so shares no geometry with the search.
fn check_clear(requests: [Request], placed: [Callout]) {
  expect placed.map(callout => callout.dot) == requests.map(request => request.dot)
  for at, callout in placed {
    Bounds { low, high } = callout.box()
    size = if callout.is_brief { requests[at].brief } else { requests[at].full }
    expect (high - low).distance_to(size) < 1e-9
      and callout.box().depth_of(callout.end).abs() < 1e-9
    expect low.x > 0.0 and low.y > 0.0 and high.x < 186.0 and high.y < 104.0
    for which, other in placed {
      expect callout.box().nearest_to(other.dot).distance_to(other.dot) > dot_radius
      if which == at { continue }
      expect not callout.box().overlaps(other.box())
      for step in 0..=200 {
        expect callout.box().depth_of(other.dot.toward(other.end, F64(step) / 200.0)) < -0.5
      }
    }
  }
}

test "a lone tag is right beside its dot, and only one that's too long is brief" {
  requests = [request(point(20, 20)), request(point(90, 80), width: 190)]
  placed = arranged(requests) else panic("no room")
  check_clear(requests, placed)
  expect placed.map(callout => callout.is_brief) == [false, true]
  expect placed.all(callout => callout.dot.distance_to(callout.end) <= 6.0)
}

test "a dozen tags at one spot keep their full words, even in a corner" {
  dot = point(each(0.02, 93.0, 185.98), each(0.02, 52.0, 103.98))
  requests = List.filled(12, request(dot))
  placed = arranged(requests) else panic("no room")
  check_clear(requests, placed)
  expect not placed.any(callout => callout.is_brief)
}

test "in a row of a dozen dots, no leader seems to come from the wrong one" (
  degrees: u8,
  spacing: u8,
  start: (u8, u8),
) {
  angle = F64(degrees).to_radians()
  step = point(angle.cos(), angle.sin()) * (1.6 + F64(spacing) / 80.0)
  middle = point(30.0 + F64(start.0) * 0.49, 30.0 + F64(start.1) * 0.17)
  requests = List.filled_by(12, at => request(middle + step * (F64(at) - 5.5)))
  placed = arranged(requests) else panic("no room")
  check_clear(requests, placed)
  for callout in placed {
    for other in placed.filter(other => other.dot != callout.dot) {
      for part in 0..=200 {
        expect callout.dot.toward(callout.end, F64(part) / 200.0).distance_to(other.dot) > 1.0
      }
    }
  }
}

// Makes a few clusters, from a single spot to the whole map. Many lie along the frame.
fn scatter(edit rng: random.Rng, count: Int) -> List<Point> {
  frame = Bounds { low: point(0.02, 0.02), high: point(185.98, 103.98) }
  clusters = List.filled_by(1 + rng.below(3), _ => {
    center = point(rng.float() * 260.0 - 37.0, rng.float() * 160.0 - 28.0)
    (center, point(F64(rng.below(6).pow(3)), F64(rng.below(6).pow(3))))
  })

  List.filled_by(count, _ => {
    (center, spread) = clusters[rng.below(clusters.size)]
    aside = point((rng.float() - 0.5) * spread.x, (rng.float() - 0.5) * spread.y)
    frame.nearest_to(frame.nearest_to(center) + aside)
  })
}

test "a dozen tags fit on the smallest paper, wherever their dots are" (seed: u32) {
  var rng = random.new(seed)
  requests = scatter(edit rng, 12).map(dot => request(dot, width: 16.0 + F64(rng.below(60))))
  check_clear(requests, arranged(requests) else panic("no room"))
}

test "any more are either all clear or refused" (seed: u32, more: u8) {
  set_time_limit(120s)
  var rng = random.new(seed)
  requests = scatter(edit rng, 13 + Int(more) % 12).map(dot => request(dot))
  check_clear(requests, arranged(requests) else return)
}

test "more tags than the map could hold are refused" {
  expect arranged(List.filled(400, request(point(93, 52)))) is none
}
