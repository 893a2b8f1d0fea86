// What the whole server should answer about one shot, by the slow model.
import json { Json }
import ./changes { Cause }
import ./conflicts { Conflict, Reason, Refusal }
import ./drivers { Driven, Stretch }
import ./frames { Frames }
import ./model { Prop, SmallFrame, Wish }
import ./names { Name }
import ./plans { Stage, Step }
import ./rigs { Attachment }
import ./scenes/helpers/edit_bodies { Edit, NewLink, Retiming }

pub table Person | account_id: Int {
  admin          | 1
  ann            | 2
  bo             | 3
}

pub type Request =
  | publish(Wish)
  | retime(id: Int, Frames)
  | withdraw(id: Int)
  | edited(Edit)
  | revise(Prop, List<Frames>)
  | list_attachments
  | timeline(Prop, Frames)
  | on_frame(Int)
  | feed(after: Int)
  | plan(number: Int)
  | merged_plan(after: Int, limit: Int)

// These are written from README.md, and have all of a reply but its time and its error's sentence.
pub data Revision is Json {
  number: Int,
  cause: Cause,
  object: Name? = none,
  ranges: List<Frames>? = none,
  changed: List<Step>? = none,
  author_id: Int,
}

pub data Plan is Json { revision: Revision, stages: List<Stage> }
pub data MergedPlan is Json { through: Int, last_revision: Int, stages: List<Stage> }
pub data Feed is Json { items: List<Revision>, last_revision: Int }
pub data Listing is Json { revision: Int, items: List<Attachment> }
pub data Timeline is Json { revision: Int, stretches: List<Stretch> }
pub data FrameView is Json { revision: Int, objects: List<Driven> }
pub data Edited is Json { revision: Int?, attachments: List<Attachment> }
pub data Tried is Json { attachments: List<Attachment>, stages: List<Stage> }
pub data Report is Json { code: Reason, conflicts: List<Conflict>, attachments: List<Attachment> }

pub type Answer =
  | saved(Attachment)
  | withdrawn
  | edited(Edited)
  | tried(Tried)
  | refused(Report)
  | bad_form
  | forbidden(attachment_ids: List<Int>?)
  | not_found(attachment_ids: List<Int>?)
  | listing(Listing)
  | timeline(Timeline)
  | on_frame(FrameView)
  | feed(Feed)
  | plan(Plan)
  | merged_plan(MergedPlan)

// The attachments that stand now, each revision so far, and each id that has been used. `stood` has
// the attachments from each revision that changed them.
pub data ModelShot {
  links: List<Attachment> = [],
  history: List<Plan> = [],
  ids: List<Int> = [],
  stood: List<(Int, List<Attachment>)> = [],
}

pub fn ModelShot.answer(edit self, who: Person, request: Request) -> Answer {
  revision = @history.size
  match request {
    :publish(wish) => {
      new = Attachment { ..wish.attachment(@new_id([])), author_id: who.account_id }
      @try_to_save(who, :attached, new)
    }
    :retime(id, frames) => {
      link = copy @find(id) else return :not_found(none)
      if not who.may_change(link) { return :forbidden(none) }
      if frames == link.frames { return :saved(link) }
      @try_to_save(who, :retimed, Attachment { ..link, frames })
    }
    :withdraw(id) => {
      if not who.may_change(@find(id) else return :not_found(none)) { return :forbidden(none) }
      @change_to(who, :withdrawn, @links.filter(link => link.id != id))
      :withdrawn
    }
    :edited(wanted) => @answer_edit(who, wanted)
    :revise(prop, ranges) => {
      @record(who, :moved, prop.name, ranges, model.plan(@links, prop.name, ranges))
      :plan(@history[revision])
    }
    :list_attachments => :listing(Listing { revision, items: @links })
    :timeline(prop, frames) =>
      :timeline(Timeline { revision, stretches: model.timeline(@links, prop.name, frames) })
    :on_frame(frame) => :on_frame(FrameView { revision, objects: model.on_frame(@links, frame) })
    :feed(after) => {
      items = @history.map(plan => plan.revision).filter(each => each.number > after)
      :feed(Feed { items, last_revision: revision })
    }
    :plan(number) => :plan(@history.get(number - 1) else return :not_found(none))
    :merged_plan(after, limit) => @answer_merged_plan(after, limit)
  }
}

fn ModelShot.answer_merged_plan(self, after: Int, limit: Int) -> Answer {
  if after < 0 or after > @history.size or limit < 1 or limit > 100 { return :bad_form }
  covered = @history.filter(plan => after < plan.revision.number <= after + limit)
  through = covered.last()?.revision.number else after
  links = @stood.last_where(((since, _)) => since <= through).map(each => each.1) else []
  stages = model.merged_plan(covered.map(plan => plan.stages), links)
  :merged_plan(MergedPlan { through, last_revision: @history.size, stages })
}

fn Person.may_change(self, link: Attachment) -> Bool {
  self == :admin or link.author_id == @account_id
}

fn ModelShot.find(self, id: Int) -> Attachment? { @links.first_where(link => link.id == id) }

// `given` has the attachments that the same revision has numbered already.
fn ModelShot.new_id(self, given: [Attachment]) -> Int {
  highest = (@ids + given.map(link => link.id)).max() else 0
  max(@history.size + 1, highest + 1)
}

fn ModelShot.answer_edit(edit self, who: Person, wanted: Edit) -> Answer {
  named = wanted.retime.map(each => each.id) + wanted.withdraw
  if named.is_empty() and wanted.publish.is_empty() { return :bad_form }
  if named.any(id => named.count(other => other == id) > 1) { return :bad_form }
  unknown = named.filter(id => @find(id) is none)
  if not unknown.is_empty() { return :not_found(unknown.sorted()) }
  barred = @links.filter(link => named.has(link.id) and not who.may_change(link))
  if not barred.is_empty() { return :forbidden(barred.map(link => link.id).sorted()) }

  var after = @links.filter(link => not wanted.withdraw.has(link.id))
  for edit link in after {
    if wanted.retime.first_where(each => each.id == link.id) is some(retiming) {
      link.frames = retiming.frames
    }
  }

  for new in wanted.publish {
    NewLink { child, parent, frames } = new
    after.push(Attachment { id: @new_id(after), child, parent, frames, author_id: who.account_id })
  }

  if model.refusal_of_all(after) is some(refusal) { return refused(refusal, after) }

  attachments = after.filter(link => named.has(link.id) or not @ids.has(link.id))
  stages = model.plan_between(@links, after)
  if wanted.dry_run { return :tried(Tried { attachments, stages }) }
  if after == @links { return :edited(Edited { revision: none, attachments }) }

  (number, changed) = (@history.size + 1, model.changed(@links, after))
  revision = Revision { number, cause: :edited, changed, author_id: who.account_id }
  @history.push(Plan { revision, stages })
  @stand(after)
  :edited(Edited { revision: number, attachments })
}

fn refused(refusal: Refusal, links: [Attachment]) -> Answer {
  conflicts = refusal.conflicts
  attachments = links.filter(link => conflicts.any(each => each.attachment_ids.has(link.id)))
  :refused(Report { code: refusal.reason, conflicts, attachments })
}

fn ModelShot.stand(edit self, take links: List<Attachment>) {
  for link in links { @ids.push_unique(link.id) }
  @stood.push((@history.size, links))
  @links = links
}

fn ModelShot.try_to_save(edit self, who: Person, cause: Cause, new: Attachment) -> Answer {
  others = @links.filter(link => link.id != new.id)
  if model.refusal(others, new) is some(refusal) { return refused(refusal, others) }

  @change_to(who, cause, (others + [new]).sorted_by(link => link.id))
  :saved(new)
}

// The revision's object and frames are read from its plan, which isn't told what was changed.
fn ModelShot.change_to(edit self, who: Person, cause: Cause, take links: List<Attachment>) {
  stages = model.plan_between(@links, links)
  object = stages[0][0].object.value

  // Frames that are gained and frames that are lost are separate ranges, even if they touch.
  switched = model.runs<Bool>(frame => {
    if not stages[0].any(step => step.frames.first <= frame <= step.frames.last) { return none }
    model.active(links, object, frame) is none
  })

  @record(who, cause, object, switched.map(run => run.0), stages)
  @stand(links)
}

fn ModelShot.record(
  edit self,
  who: Person,
  cause: Cause,
  object: Name,
  ranges: [Frames],
  stages: [Stage],
) {
  number = @history.size + 1
  revision = Revision { number, cause, object, ranges, author_id: who.account_id }
  @history.push(Plan { revision, stages })
}

// ## Generated requests

type Ends = (SmallFrame, SmallFrame)

// A generated id would seldom exist, so this picks one of the attachments published so far.
type Pick = Int where 0 <= it <= 7

pub type Item = publish(Wish) | retime(Pick, Ends) | keep(Pick) | withdraw(Pick)
pub type EditWish = List<Item> where it.size <= 4

pub type Action =
  | publish(Wish)
  | retime(Pick, Ends)
  | withdraw(Pick)
  | edited(EditWish, is_dry: Bool)
  | revise(Prop, Ends, Ends?)

pub fn ModelShot.request_for(self, action: Action) -> Request {
  match action {
    :publish(wish) => :publish(wish)
    :retime(pick, ends) => :retime(@picked_id(pick), model.between(ends))
    :withdraw(pick) => :withdraw(@picked_id(pick))
    :edited(wish, dry_run) => :edited(Edit { ..@edit_for(wish), dry_run })
    :revise(prop, ends, none) => :revise(prop, [model.between(ends)])
    :revise(prop, ends, some(more)) => :revise(prop, [model.between(ends), model.between(more)])
  }
}

pub fn ModelShot.edit_for(self, wish: EditWish) -> Edit {
  var wanted = Edit {}
  for item in wish {
    match item {
      :publish(new) => {
        frames = model.between(new.ends)
        wanted.publish.push(NewLink { child: new.child.name, parent: new.parent.name, frames })
      }
      :retime(pick, ends) =>
        wanted.retime.push(Retiming { id: @picked_id(pick), frames: model.between(ends) })
      :keep(pick) => if @find(@picked_id(pick)) is some(link) {
        wanted.retime.push(Retiming { id: link.id, frames: link.frames })
      }
      :withdraw(pick) => wanted.withdraw.push(@picked_id(pick))
    }
  }

  wanted
}

// It may have been withdrawn since.
fn ModelShot.picked_id(self, pick: Pick) -> Int {
  if @ids.is_empty() { 1 } else { @ids[pick % @ids.size] }
}

// Asks for all that there is to know about the shot.
pub fn ModelShot.questions(self) -> List<Request> {
  var asked: List<Request> = [:list_attachments, :feed(0)]
  for prop in Prop.all { asked.push(:timeline(prop, model.whole_shot)) }
  for frame in model.whole_shot.first..=model.whole_shot.last { asked.push(:on_frame(frame)) }
  for number in 0..=@history.size + 1 { asked.push(:plan(number)) }
  for after in 0..=@history.size + 1 {
    for limit in [1, 3, 100] { asked.push(:merged_plan(after, limit)) }
  }

  asked
}
