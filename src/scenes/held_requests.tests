// Requests that are still arriving when their token is revoked or replaced.
import json
import random
import server/scenarios { served_routes, wait }
import ../access { Role }
import ../main { with_server }
import ./helpers/calls { admin, give_token, new_token, register, revoke_token, submit }
import ./helpers/fixtures { submit_with_broken_machine }
import ./helpers/replies { saved_rows }
import ./helpers/routes { links_to_every_read, writes }

with main

type Framing = stated_size | chunked

// An HTTP request, as it's sent.
data RawRequest { head: Text, body: Text }

fn raw_request(method: Str, link: Str, token: Str, body: Str, framing: Framing) -> RawRequest {
  (header, framed) = match framing {
    :stated_size => ("Content-Length: {body.size}", Text(body))
    :chunked => {
      chunk = if body.is_empty() { "" } else { "{body.size.hex(2)}\r\n{body}\r\n" }
      ("Transfer-Encoding: chunked", "{chunk}0\r\n\r\n")
    }
  }

  lines = [
    "{method} {link} HTTP/1.1",
    "Host: localhost",
    "Content-Type: application/json",
    "Authorization: Bearer {token}",
    header,
  ]
  RawRequest { head: lines.join("\r\n") + "\r\n\r\n", body: framed }
}

data RawReply { status: Int, body: Text }

// Sends all but the end of a request, does something else, and sends the rest a second later. By
// default it holds back just the body, so the caller has signed in by then.
fn hold_back(request: RawRequest, meanwhile: fn(), held_bytes: Int? = none) -> RawReply {
  whole = request.head + request.body
  cut = whole.size - (held_bytes else request.body.size)
  early = scenarios.write_bytes("held", whole[..cut], 100ms)
  meanwhile()
  wait(1s)
  late = scenarios.write_bytes("held", whole[cut..], 1s)
  scenarios.close("held")

  received = early.body + late.body
  (head, body) = received.cut_text("\r\n\r\n")
  status = head.strip_prefix("HTTP/1.1 ")?.first_bytes(3).to_int() else panic("there's no reply")
  RawReply { status, body: body else panic("the reply was cut short") }
}

type Ending = revoked | replaced

fn end_token(id: Int, ending: Ending) {
  match ending {
    :revoked => revoke_token(id)
    :replaced => give_token(id)
  }
}

test "a maintainer can't undo the revoking of their token by replacing it" {
  with_server(() => {
    token = new_token("ann", :maintainer)
    request = raw_request("POST", "/accounts/2/token", token, `{}`, :stated_size)
    reply = hold_back(request, () => revoke_token(2))
    expect admin().get("/accounts").json_at("items.1.has_token") == "false"
    expect reply.status == 401
  })
}

test "no route saves anything for a token that has been revoked or replaced" {
  set_time_limit(120s)
  (method, pattern, role, body) = writes[each(0..writes.size)]
  ending = each(Ending.all)
  with_server(() => {
    expect served_routes().filter(route => route.0 != "GET").sorted()
      == writes.map(write => (write.0, write.1)).sorted()

    (ann, bob, _) = (new_token("ann", role), new_token("bob", role), register("pi"))
    path = pattern.replace(":id", "4")
    before = saved_rows()
    late = raw_request(method, path, ann, body, :stated_size)
    expect hold_back(late, () => end_token(2, ending)).status == 401
    expect saved_rows() == before

    // The same call works for a caller who keeps their token.
    expect hold_back(raw_request(method, path, bob, body, :stated_size), () => {}).status is 201
      | 204
    expect saved_rows() != before
  })
}

test "a removed maintainer can't read a later run by holding back a body" {
  (framing, body) = each((Framing.chunked, ""), (Framing.stated_size, "x"))
  ending = each(Ending.all)
  with_server(() => {
    a = submit_with_broken_machine()
    token = new_token("ann", :maintainer)
    whole = raw_request("GET", "/runs?test=t", token, "", :stated_size).head
    expect scenarios.write_bytes("whole", whole, 1s).body.starts_with("HTTP/1.1 200")

    reply = hold_back(raw_request("GET", "/runs?test=t", token, body, framing), () => {
      end_token(4, ending)
      expect submit(a, "later", "fail", "t").int_at("number") == 6
    })

    expect reply.status == 401 and not reply.body.contains("machine_id")
  })
}

test "a read with a body is answered while its token is good" {
  with_server(() => {
    _ = submit_with_broken_machine()
    for caller in [admin(), register("ann", :maintainer)] {
      for link in links_to_every_read() {
        reply = caller.with_slow_body(400ms).call("GET", link, `{}`)
        expect reply.status() == 200 and reply.body == caller.get(link).body
      }
    }
  })
}

test "no route answers a request that's still arriving when its token ends" (seed: u64) {
  set_time_limit(120s)
  with_server(() => {
    _ = (submit_with_broken_machine(), register("ann", :maintainer), register("pi"))
    var calls = links_to_every_read().map(link => (Text("GET"), link, Role.maintainer, Text(`{}`)))
    calls += writes.map(write => (write.0, write.1.replace(":id", "2"), write.2, write.3))

    var rng = random.new(seed)
    for (method, link, role, body) in calls {
      id = if role == :maintainer { 4 } else { 5 }
      token = admin().post("/accounts/{id}/token", "").text_at("token")
      request = raw_request(method, link, token, body, Framing.all[rng.below(2)])

      // It stops somewhere in its body, or near the end of its headers.
      held_bytes = 1 + rng.below(body.size + 16)
      ending = Ending.all[rng.below(2)]
      reply = hold_back(request, () => end_token(id, ending), held_bytes)
      expect reply.status == 401
      expect json.decode<Map<Text, Text>>(reply.body).keys() == ["error"]
    }
  })
}
