import ./fixtures { evenly_spaced, gpx_track, hills }

fn meters(course: Course) -> List<(Int, Int)> {
  course.profile.points.map(point => (point.at / meter, point.height / meter))
}

test "a route is read too, however its points are written" {
  gpx = """
    <gpx><wpt lat="1" lon="1"><ele>999</ele></wpt><rte>
    <rtept lon='179.99' lat = '60'><ele> 12.4 </ele></rtept>
    <rtept lat="60" lon="180"/>
    <rtept lat="nowhere" lon="0"><ele>5</ele></rtept>
    <rtept lat="60" lon="-179.99"><name>End</name><ele>-3</ele></rtept>
    </rte></gpx>
    """

  // At 60° north, a degree of longitude is half as long as at the equator.
  expect meters(read_course(gpx)) == [(0, 12), (1111, -3)]
}

test "a file is read as a watch writes it" {
  gpx = """
    <?xml version="1.0" encoding="UTF-8"?>
    <gpx creator="Watch" version="1.1">
      <metadata><bounds minlat="47" minlon="8" maxlat="47.01" maxlon="8"/></metadata>
      <trk>
        <name><![CDATA[Lake --> Zürich & back]]></name>
        <type>running</type>
        <trkseg>
          <trkpt lat="47.00000000000000000000" lon="8.00000000000000000000">
            <ele>431.600006103515625</ele>
            <time>2026-05-03T07:00:00.000Z</time>
            <extensions><TrackPointExtension><hr>96</hr></TrackPointExtension></extensions>
          </trkpt>
          <trkpt lat="47.01000000000000000000" lon="8.00000000000000000000">
            <ele>470.20001220703125</ele>
            <time>2026-05-03T07:06:00.000Z</time>
          </trkpt>
        </trkseg>
      </trk>
    </gpx>
    """

  expect meters(read_course(gpx)) == [(0, 431), (1111, 470)]
}

test "a file that gives no course says why" {
  expect read_course("Dear runner,") fails GpxError.no_track
  expect read_course(
    `<trkpt lat="0" lon="0"/><trkpt lat="1" lon="0"/>`
  ) fails GpxError.no_elevations

  // It goes 300 km north, and 111 back.
  too_long = gpx_track(hills([(0, 0), (300_000, 0), (189_000, 0)]))
  expect read_course(too_long) fails GpxError.wrong_length
}

test "a file that's cut off anywhere gives the points before the cut, or is refused" {
  gpx = gpx_track(evenly_spaced([1, 2, 3]))
  course = read_course(gpx.first_bytes(each(0..gpx.size))) catch _ { return }
  expect course.length / meter is 111 | 222
}

test "a file with two separate races isn't taken for one long one" {
  five_k = gpx_track(evenly_spaced(List.filled(46, 300)))
  expect read_course((five_k + five_k).replace("</gpx><gpx>", "")) fails GpxError.separate_tracks
}

test "a point that's commented out isn't on the course" {
  comment = `<!-- <trkpt lat="0.1" lon="8"><ele>5</ele></trkpt> -->`
  gpx = gpx_track(evenly_spaced([300, 300])).replace("<trkseg>", "<trkseg>{comment}")
  expect meters(read_course(gpx)) == [(0, 300), (111, 300)]
}

test "an elevation in a CDATA section is read like any other text" {
  gpx = gpx_track(evenly_spaced([300, 310])).replace("<ele>310.000", "<ele><![CDATA[310]]>")
  expect gpx.contains("CDATA")
  expect meters(read_course("<!DOCTYPE gpx>{gpx}")) == [(0, 300), (111, 310)]
}

// What a file may have between one point of a course and the next.
table Interruption | markup: Str {
  nothing          | ""
  new_segment      | "</trkseg><trkseg>"
  new_track        | "</trkseg></trk><trk><name>Leg</name><trkseg>"
  empty_track      | "</trkseg></trk><trk></trk><trk><trkseg>"
  comment          | `<!-- </trk><trk><trkpt lat="0.5" lon="8"><ele>900</ele></trkpt> -->`
  other_race       | `</trkseg></trk><trk><trkseg><trkpt lat="0" lon="8.1"/></trkseg></trk><trk><trkseg>`
}

test "however a file is divided, it gives the same course, unless it has another race" (
  interruptions: List<Interruption>,
  is_route: Bool,
) {
  whole = gpx_track(evenly_spaced(List.filled_by(12, i => i * i % 50)))
  var gpx = ""
  for i, piece in whole.split_text("</trkpt><trkpt").list() {
    if i > 0 {
      gpx.add("</trkpt>{interruptions.get(i - 1)?.markup else ""}<trkpt")
    }

    gpx.add(piece)
  }

  if is_route {
    gpx = gpx.replace("<trkseg>", "").replace("</trkseg>", "").replace("trk", "rte")
  }

  if interruptions.find(:other_race) is some(0..=10) {
    expect read_course(gpx) fails GpxError.separate_tracks
  } else {
    expect read_course(gpx) == read_course(whole)
  }
}

// The pieces of a description, which are all that a reader might take for markup.
table Word      | spelling: Str {
  plain         | "Water"
  comment_start | "<!--"
  comment_end   | "-->"
  cdata_start   | "<![CDATA["
  bracket       | "]"
  less_than     | "<"
  greater_than  | ">"
  elevation     | "<ele>900</ele>"
  point         | `<trkpt lat="0.5" lon="8"><ele>900</ele></trkpt>`
  point_end     | "</trkpt>"
  track_end     | "</trk>"
  route         | `<rte><rtept lat="1" lon="8"/><rtept lat="2" lon="8"/></rte>`
}

type Quoting = cdata | escaped | comment

// Writes the words as well-formed XML.
fn described(words: [Word], quoting: Quoting) -> Text {
  text = words.map(word => word.spelling).join("")
  content = match quoting {
    :cdata => "<![CDATA[{text.replace("]]>", "]]]]><![CDATA[>")}]]>"
    :escaped => text.replace("<", "&lt;").replace("]]>", "]]&gt;")
    :comment => "<!--{text.replace("-", "- ")}-->"
  }

  "<desc>{content}</desc>"
}

test "no words in any description change the course" (
  descriptions: List<(u8, List<Word>, Quoting)>,
  is_route: Bool,
) {
  // One point has no elevation, so that it could be given one by mistake.
  bare = gpx_track(evenly_spaced([10, 60, 0, 110, 20])).replace("<ele>0.000</ele>", "")
  expect bare.contains(`lon="8"></trkpt>`)
  var tags = bare.replace("><", ">\n<").lines().map(line => Text(line))
  for (place, words, quoting) in descriptions {
    tags[place % (tags.size - 1)].add(described(words, quoting))
  }

  gpx = if is_route { tags.join("").replace("trk", "rte") } else { tags.join("") }
  expect read_course(gpx) == read_course(bare)
}
