// A library's day: it declares one schema, and then serves calls that each fold a stack of
// overrides, apply it to a default word and check the result. Some calls also parse or print.
// With the argument `show`, it prints every answer once in place of timing them.
import flagword { Override, Schema }
import ./sample { Call, Traffic }

const schema = Schema(sample.declarations())
const call_count = 100_000_000

// What the calls answered, so that two builds can be compared.
data Totals {
  words: u64 = 0,
  rejected: Size = 0,
  explained_bytes: Size = 0,
  printed_bytes: Size = 0,
}

fn serve(traffic: Traffic, call: Call, edit stack: List<Override>, reply: fn(Text, Bool)) -> u64 {
  stack.clear()
  for id in call.overrides[..call.depth] { stack.push(traffic.pool[id]) }
  if call.parses {
    stack[0] = schema.parse_override(traffic.expressions[call.expression])
  }

  word = Override.fold(stack).apply(traffic.defaults[call.default])
  schema.check(word) catch violation { reply("{violation}", true) }
  if call.prints { reply(schema.format(word), false) }
  word
}

fn main() {
  traffic = Traffic(schema)
  var stack = List<Override>()
  if Env.args() is [argument] and argument == "show" {
    for call in traffic.calls {
      Console.print(serve(traffic, call, edit stack, (text, _) => Console.print(text)).hex(16))
    }

    return
  }

  var totals = Totals {}
  start = Clock.monotonic()
  for _ in 0..call_count / traffic.calls.size {
    for call in traffic.calls {
      word = serve(traffic, call, edit stack, (text, is_rejection) => {
        if is_rejection {
          totals.rejected += 1
          totals.explained_bytes += text.size
        } else {
          totals.printed_bytes += text.size
        }
      })

      totals.words +%= word
    }
  }

  elapsed = Clock.monotonic() - start
  Console.print("{totals}")
  Log.line("{call_count} calls took {elapsed}")
}
