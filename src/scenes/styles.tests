// Values in an export's own style.
import server/scenarios { run_command }
import /src/main {
  convert, ended, expect_records, expect_rejects, id_column, optional_note, reject, set_rules,
  with_input,
}

test "cells are trimmed and null words are empty, but a reject keeps its text" with scenarios {
  rows = " 1\t, NULL ,\"NULL\"\n-1,2,x\n3,\"NULL\",x\n4,null,x\n\" 5 \",-1,\"  \"\n6,1, \"x\"\n"
  with_input("id,stock,note\n{rows}", () => {
    set_rules(`"trim": true, "null_words": ["NULL", "-1"]`, [
      id_column,
      `{"name": "stock", "type": "integer", "optional": true}`,
      optional_note,
    ])
    expect run_command(convert) == ended(0, "finished: 6 rows, 2 records, 4 rejects")
    expect_records([`{"id":1,"stock":null,"note":"NULL"}`, `{"id":5,"stock":null,"note":null}`])
    expect_rejects([
      reject(2, 3, "id: is empty", "-1,2,x"),
      reject(3, 4, "stock: expected a 64-bit integer", `3,"NULL",x`),
      reject(4, 5, "stock: expected a 64-bit integer", "4,null,x"),
      reject(6, 7, "a quote in a cell that doesn't start with one", `6,1, "x"`),
    ])
  })
}

test "a bad boolean's reason changes only if the words mean something else" with scenarios {
  (words, reason) = each(
    (`"true_words": ["1", "TRUE"]`, "true, false, 1 or 0"),
    (`"true_words": ["1"]`, "a word for true or false"),
    (`"false_words": ["f"]`, "a word for true or false"),
  )
  with_input("paid\n1\nx\n", () => {
    set_rules(words, [`{"name": "paid", "type": "boolean"}`])
    expect run_command(convert).exit_code == 0
    expect_records([`{"paid":true}`])
    expect_rejects([reject(2, 3, "paid: expected {reason}", "x")])
  })
}

test "a grouped integer keeps its range, and a column's own settings win" with scenarios {
  rows =
    " -9.223.372.036.854.775.808 , a \n9.223.372.036.854.775.808,b\n1234.567,b\n1.2345,b\n1,a\n"
  with_input("id,code\n{rows}", () => {
    set_rules(`"trim": true, "thousands": ".", "null_words": ["NULL"], "assume_offset": "Z"`, [
      id_column,
      `{"name": "code", "type": "text", "trim": false, "null_words": ["a"]}`,
    ])
    expect run_command(convert) == ended(0, "finished: 5 rows, 1 record, 4 rejects")
    expect_records([`{"id":-9223372036854775808,"code":" a "}`])
    expect_rejects([
      reject(2, 3, "id: expected a 64-bit integer", "9.223.372.036.854.775.808,b"),
      reject(3, 4, "id: expected a 64-bit integer", "1234.567,b"),
      reject(4, 5, "id: expected a 64-bit integer", "1.2345,b"),
      reject(5, 6, "code: is empty", "1,a"),
    ])
  })
}

test "a German export is read as it's written, and no other form is guessed at" with scenarios {
  export = """
    id;amount;due;paid
    1.000;1.234,50;31.01.2027;WAHR
    2;12.50;31.01.2027;falsch
    3;0.123;31.01.2027;falsch
    4;1,5;2027-01-31;falsch
    5;1,5;29.02.2027;falsch
    6;1,5;01.02.2027;true
    7;-1234,5;01.02.2027;Falsch
    8;1,5;1.2.2027;wahr

    """
  with_input(export, () => {
    marks = `"delimiter": ";", "thousands": ".", "decimal_mark": ",", "date_format": "DD.MM.YYYY"`
    set_rules(marks + `, "true_words": ["wahr"], "false_words": ["falsch"]`, [
      id_column,
      `{"name": "amount", "type": "decimal"}`,
      `{"name": "due", "type": "date"}`,
      `{"name": "paid", "type": "boolean"}`,
    ])
    expect run_command(convert) == ended(0, "finished: 8 rows, 2 records, 6 rejects")
    expect_records([
      `{"id":1000,"amount":1234.50,"due":"2027-01-31","paid":true}`,
      `{"id":7,"amount":-1234.5,"due":"2027-02-01","paid":false}`,
    ])
    expect_rejects([
      reject(2, 3, "amount: expected a decimal number", "2;12.50;31.01.2027;falsch"),
      reject(3, 4, "amount: expected a decimal number", "3;0.123;31.01.2027;falsch"),
      reject(4, 5, "due: expected a date (DD.MM.YYYY)", "4;1,5;2027-01-31;falsch"),
      reject(5, 6, "due: expected a date (DD.MM.YYYY)", "5;1,5;29.02.2027;falsch"),
      reject(6, 7, "paid: expected a word for true or false", "6;1,5;01.02.2027;true"),
      reject(8, 9, "due: expected a date (DD.MM.YYYY)", "8;1,5;1.2.2027;wahr"),
    ])
  })
}
