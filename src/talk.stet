// Handles one connection. A write gets its reply only once it's safely on disk.
import error
import net
import tasks
import server/config
import server/listener { Connection }
import server/rules
import server/saved_state
import ./access { Device }
import ./bulk
import ./listing
import ./refusal { Refusal }
import ./reply { Published, Reply, Welcome, send }
import ./request { Request }
import ./state { database }
import ./syncing

const max_hello_bytes = 1 << 10
const max_line_bytes = 4 << 20
const hello_timeout = 1m  // so that a stranger can't hold a connection for as long as a tablet

// Tablets call over slow links, so the time limits are generous.
pub const options: listener.Options = listener.Options {
  idle_timeout: 5m,
  write_timeout: 5m,
  request_read_timeout: 15m,
  shutdown_timeout: 4s,
}

pub fn handle_connection(edit connection: Connection, tokens: config.Tokens) {
  // The store is neither read nor changed for a caller who hasn't signed in.
  claim before saved_state.Database.state(_) { access.sign_in returned _ }
  claim before saved_state.Database.change(_, _, _) { access.sign_in returned _ }

  hello = tasks.limit_waits(hello_timeout, () => connection.read_line(max_hello_bytes))
  device = access.sign_in(connection.socket, request.parse_hello(hello), tokens) catch refusal {
    return send(edit connection, :error(refusal))
  }

  welcome = Welcome { device: device.name, newest_edition: database.state().form.newest }
  send(edit connection, :welcome(welcome))
  loop {
    connection.mark_idle()
    line = connection.read_line(max_line_bytes)
    respond(edit connection, device, request.parse(line)) catch e {
      match e {
        Refusal(refusal) => {
          send(edit connection, :error(refusal))

          // The client may be speaking another protocol, so its later lines mustn't run.
          if refusal.reason is :bad_request { return }
        }
        error.Error(failure) => {
          Log.line("the store failed: {failure}")
          return send(edit connection, :unavailable)
        }
        listener.EndReason(reason) => fail reason
      }
    }
  }
}

pub fn send_goodbye(socket: net.Conn, reason: listener.EndReason) {
  claim saved_state.Database.state never called  // since the caller may not have signed in

  reply: Reply = match reason {
    :too_long => :error(Refusal(:too_large, "the line is too long"))
    :full => :unavailable
    :draining | :idle | :stopped(_) | :closed | :aborted => return
  }

  _ = Net.write(socket, reply.line())
}

fn respond(edit connection: Connection, device: Device, request: Request) {
  match request {
    :publish(publish) => {
      database.change(
        rules.no_caller(),
        (state, _) => state.publish(device.as_office(), publish.edition, publish.steps),
      )
      send(edit connection, :published(Published { edition: publish.edition }))
    }
    :form(describe) => {
      layout = database.state().form.layout(describe.edition)
      send(edit connection, reply.describe(layout))
    }
    :fetch(fetch) => send(edit connection, :record(syncing.fetch(fetch)))
    :sync(sync) => syncing.sync(edit connection, device, sync)
    :flagged(flagged) => listing.flagged(edit connection, flagged)
    :settle(settle) => {
      report = bulk.settle(device.as_office(to: "settle flags"), settle)
      send(edit connection, :settled(report))
    }
    :unsettle(unsettle) => {
      report = bulk.unsettle(device.as_office(to: "take a settlement back"), unsettle.name)
      send(edit connection, :unsettled(report))
    }
  }
}
