// Handles one of the author's connections. README.md lists the commands.
import error
import net
import server/listener
import server/rules
import server/saved_state
import ./names { parse_position, parse_revision, parse_side, Position, RevisionNumber, Side, Slug }
import ./paragraphs { max_article_size }
import ./refusal { Refusal }
import ./splitting
import ./state { database, State }
import ./views

const max_line_size = 1_024

pub const options: listener.Options = listener.Options {
  idle_timeout: 5m,
  request_read_timeout: 30s,
  shutdown_timeout: 4s,
}

type ArticleSize = Int where 0 <= it <= max_article_size
type Command = publish(slug: Slug, size: ArticleSize) | ask(Question) | quit

type Question =
  | articles
  | show(slug: Slug, number: RevisionNumber?)
  | history(slug: Slug, position: Position, number: RevisionNumber?)
  | compare(slug: Slug, old_side: Side, new_side: Side)
  | status

fn parse_command(line: [u8]) -> Command? {
  match (try line.utf8()).words().list() {
    ["PUBLISH", slug, size] => :publish(try Slug.of(slug), try ArticleSize.of(try size.to_int()))
    ["ARTICLES"] => :ask(:articles)
    ["SHOW", slug] => :ask(:show(try Slug.of(slug), none))
    ["SHOW", slug, number] => :ask(:show(try Slug.of(slug), try parse_revision(number)))
    ["HISTORY", slug, place] => :ask(:history(try Slug.of(slug), try parse_position(place), none))
    ["HISTORY", slug, place, number] =>
      :ask(:history(try Slug.of(slug), try parse_position(place), try parse_revision(number)))
    ["COMPARE", slug, old_side, new_side] =>
      :ask(:compare(try Slug.of(slug), try parse_side(old_side), try parse_side(new_side)))
    ["STATUS"] => :ask(:status)
    ["QUIT"] => :quit
    else => none
  }
}

pub fn handle_connection(edit connection: listener.Connection) {
  loop {
    connection.mark_idle()  // A shutdown doesn't wait for a connection that is between requests.
    line = connection.read_line(max_line_size)
    if line.trim().is_empty() { continue }

    // What follows a bad line may be an article or another protocol, and mustn't run as commands.
    command = parse_command(line) else return connection.send(refused(:unknown_command))
    reply = match command {
      :publish(slug, size) => publish(slug, connection.read_exact(size))
      :ask(question) => listing(answer(database.state(), question)) catch reason { refused(reason) }
      :quit => return
    }

    connection.send(reply)
  }
}

// The protocol has no message for the end of a connection.
pub fn send_goodbye(_socket: net.Conn, _reason: listener.EndReason) {}

fn listing(lines: [Text]) -> Text { "OK {lines.size}\n{lines.map(line => "{line}\n").join("")}" }

fn refused(reason: Refusal) -> Text { "ERR {reason.name} {reason.explanation}\n" }

fn answer(state: State, question: Question) -> List<Text> {
  match question {
    :articles => views.article_list(state)
    :show(slug, number) => views.show(state, slug, number)
    :history(slug, position, number) => views.history(state, slug, position, number)
    :compare(slug, old_side, new_side) => views.compare(state, slug, old_side, new_side)
    :status => views.status(state)
  }
}

// The reply comes only once the revision is on disk.
fn publish(slug: Slug, markdown: [u8]) -> Text {
  claim if result.starts_with("OK") { saved_state.Database.change returned _ }

  content = splitting.split(markdown.utf8() else return refused(:bad_article))
  number = database.change(rules.no_caller(), (state, _) => {
    state.publish(slug, content)
  }) catch e {
    match e {
      Refusal(reason) => return refused(reason)
      error.Error(failure) => {
        Log.line("can't save a revision: {failure}")
        return "ERR down it may not have been saved, so publish it again\n"
      }
    }
  }

  listing(["revision {number} paragraphs {content.size}"])
}
