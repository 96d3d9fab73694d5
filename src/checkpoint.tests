import system { FakeDisk }

with Fs, Disk, FileInfo, FileControl = FakeDisk.new()

// A paused job's checkpoint as the first release wrote it, but for its spaces and its last brace.
const fields = concat([
  `{"state":"paused",`,
  `"progress":{"offset":20,"line_feeds":4,"records":1,"rejects":2,"bad_run":2},`,
  `"records":{"size":20,"tail_checksum":423238932},`,
  `"rejects":{"size":107,"tail_checksum":2000579665},`,
  `"input":{"size":36,"modified":"1799216837946188501"},`,
  `"rules":{"columns":[{"name":"id","type":"integer","optional":false}],`,
  `"delimiter":",","header":true}`,
])

const with_checksum = concat([fields, `,"checksum":462607949}`])

fn load_from(contents: [u8]) -> Checkpoint? {
  Fs.files["job/{file_name}"] = contents
  load(io.Folder.open_to_read("job"))
}

// Saves the checkpoint, and returns its file without the spaces.
fn saved_text(saved: Checkpoint) -> Text {
  folder = io.Folder.open_to_edit("job")
  saved.save(folder)
  folder.read_text(file_name).words().list().join("")
}

// If this fails, a new release would refuse the jobs that are under way.
test "the checkpoints of earlier releases are read, and get a checksum when they're saved" {
  saved = load_from(each(concat([fields, "}"]), with_checksum)) else panic("it's there")
  expect saved.state == :paused and saved.progress.offset == 20
  expect saved_text(saved).bytes == with_checksum
}

// A finished job's checkpoint with each of the eight settings, in the parts that releases share.
const through_input = concat([
  `{"state":"finished",`,
  `"progress":{"offset":13,"line_feeds":2,"records":0,"rejects":1,"bad_run":1},`,
  `"records":{"size":0,"tail_checksum":0},"rejects":{"size":101,"tail_checksum":103063220},`,
  `"input":{"size":13,"modified":"1799311651248167076"},`,
])

const styled_rules = concat([
  `"rules":{"columns":[`,
  `{"name":"n","type":"decimal","optional":false,"trim":true,"null_words":["-","NULL"],`,
  `"thousands":".","decimal_mark":","},`,
  `{"name":"b","type":"boolean","optional":true,"true_words":["y"],"false_words":["n"]},`,
  `{"name":"at","type":"timestamp","optional":false,"date_format":"D.M.YYYY","assume_offset":"Z"}`,
  `],"delimiter":",","header":true,"max_lines":0`,
])

test "the checkpoints of later releases are saved again just as they were written" {
  digest = `"ends_digest":"a285a0c2237d312d97e24ddcbddec3db3fccb5ee156582fc56556193efc8fda2",`
  source = `,"source_field":"source"},"source_name":"in.csv",`
  written = each(
    concat([through_input, styled_rules, `},"checksum":3838606582}`]),
    concat([through_input, styled_rules, source, `"checksum":989390191}`]),
    concat([through_input, digest, styled_rules, source, `"checksum":1448769987}`]),
  )
  saved = load_from(written) else panic("it's there")
  expect saved_text(saved).bytes == written
}

test "no flipped bit or lost byte makes a checkpoint that's believed" {
  for at in 0..with_checksum.size {
    for bit in 0..8 {
      var damaged = copy with_checksum
      damaged[at] ^= u8(1 << bit)
      expect load_from(damaged) fails Unreadable { .. }
    }

    expect load_from(concat([with_checksum[..at], with_checksum[at + 1..]])) fails Unreadable { .. }
  }
}

test "a job from before there were styles has the default settings" {
  saved = load_from(concat([
    `{"state":"paused","progress":{"offset":7,"line_feeds":3,"records":1,"rejects":1,"bad_run":1},`,
    `"records":{"size":9,"tail_checksum":2945513209},`,
    `"rejects":{"size":61,"tail_checksum":461397317},`,
    `"input":{"size":10,"modified":"1799245359112733968"},`,
    `"rules":{"columns":[{"name":"id","type":"integer","optional":false}],`,
    `"delimiter":",","header":true,"max_lines":1000},"checksum":513949574}`,
  ])) else panic("it's there")

  source = `{"trim": false, "columns": [{"name": "id", "type": "integer", "thousands": ""}]}`
  kept = saved.terms
  expect kept.find_change(rules_file.parse(source), kept.input, "any digest") is none
  expect kept.find_change(
    rules_file.parse(source.replace("false", "true")),
    kept.input,
    "any digest",
  ) == :rules
}
