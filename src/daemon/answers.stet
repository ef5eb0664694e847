// Answers the clients' requests.
part of daemon

import error
import io
import ../cuts
import ../frame_files
import ../protocol { Reply, Request }
import ../reports
import ../requests { Caller }

fn Daemon.answer_calls(edit self) {
  // A request is answered for the caller that it came from.
  claim before Daemon.answer(_, caller, request) {
    last Sessions.next_call returned some(call)
      and call.caller == caller
      and call.request == request
  }

  @sessions.resume()
  while @sessions.next_call() is some(call) {
    if @sessions.would_overtake(call.request) {
      @sessions.defer(call)
      continue
    }

    answer = @catch_up_and_answer(call.caller, call.request) catch failure {
      :refused(match failure {
        requests.Refusal(refusal) => refusal.message()
        error.Error(e) => "the queue can't be saved: {e.operator_message()}"
      })
    }

    if answer is some(reply) { @sessions.reply(call.id, reply) } else { @sessions.defer(call) }
  }
}

// The plans may not have been made since the last request, and this one may add frames.
fn Daemon.catch_up_and_answer(edit self, caller: Caller, request: Request) -> Reply? {
  if request.subject() is not none { lateness.record_caught_up(edit @store, Clock.now()) }
  @answer(caller, request)
}

spec fn is_asked_for(change: Change, request: Request) -> Bool {
  match request {
    :submit(order) => change is :submitted(submission) and submission.order == order
    :amend(name, amendment) =>
      change is :amended_at(amended, terms, _) and amended == name and terms == amendment
    :retry(name) => change is :retried_with(retried, _) and retried == name
    :remove(name) => change is :removed(removed, _) and removed == name
    :overview | :notices | :list(_) | :reel(_, _) => false
  }
}

// Returns none if the request has to wait until its scene has been read, or its reel made.
fn Daemon.answer(edit self, caller: Caller, request: Request) -> Reply? {
  // Whatever is asked, nobody else's shot is touched, unless the operator asks.
  claim every name, shot in old @store.queue.shots {
    caller.is_operator or shot.owner.id == caller.user.id or @store.queue.shots.get(name) == shot
  }

  // Nothing is written to the journal but a change to the shot that was named and checked.
  claim before Store.record(store, change) {
    is_asked_for(change, request)
      and requests.may_change(store.queue, caller, state.subject(change))
  }

  // Making a reel changes no shot.
  claim if request is :reel(_, _) { identical(@store.queue, old @store.queue) }

  // An amendment takes effect whole or not at all.
  claim if request is :amend(name, terms) {
    if succeeds and result is some(:done) {
      (old @store.queue).shots.get(name) is some(was)
        and @store.queue.shots.get(name) is some(shot)
        and shots.is_amended(shot, was, terms)
    } else {
      identical(@store.queue, old @store.queue)
    }
  }

  // A request is only reported as carried out once it has been saved.
  claim if succeeds and result is some(:accepted(_) | :done) { Store.record returned _ }
  claim if succeeds and result is some(:accepted(version)) {
    request is :submit(order)
      and @store.queue.shots.get(order.name) is some(shot)
      and shot.order == order
      and shot.owner == caller.user
      and shot.version == version
  }

  match request {
    :submit(order) => {
      found = @scenes.stamp_for(order) catch e {
        return :refused("the scene {order.scene} can't be read: {e.reason}")
      }

      stamp = try found
      version = @store.queue.next_version(order.name)
      @store.record(requests.submit(@store.queue, caller, order, stamp, Clock.now()))
      :accepted(version)
    }
    :amend(name, amendment) => {
      change = requests.amend(@store.queue, caller, name, amendment, Clock.now())
      was = copy @store.queue.shots[name].order
      @store.record(change)
      @eased.note_amendment(@store.queue.shots[name], was)
      :done
    }
    :retry(name) => {
      lost = frame_files.lost_frames(@renders.setup.folder, requests.find(@store.queue, name))
      @carry_out(requests.retry(@store.queue, caller, name, lost))
    }
    :remove(name) => @carry_out(requests.remove(@store.queue, caller, name))
    :overview => :overview(reports.overview(@store.queue, Clock.now()))
    :notices => :notices(reports.notices_for(@store.queue, caller.user))
    :list(name) => :listing(reports.listing(requests.find(@store.queue, name), Clock.now()))
    :reel(name, named) => @make_reel(name, named.map(shot => Text(shot)))
  }
}

fn Daemon.make_reel(edit self, name: Str, named: [Text]) -> Reply? {
  made = @reels.make(@store.queue, name, named) catch failure {
    return :refused(match failure {
      cuts.Refusal(refusal) => refusal.message()
      io.Error(e) => "the reel can't be written: {e.reason}"
    })
  }

  :reel(try made)
}

fn Daemon.carry_out(edit self, change: Change) -> Reply {
  @store.record(change)
  :done
}
