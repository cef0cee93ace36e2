// The newsroom's members. Nobody joins by themselves: an editor invites each reporter.
import error
import json { Json }
import settings
import server/account
import server/auth
import server/http { Anyone, NoLimit, Request, Response, SignedIn, Staff }
import server/members
import server/password_reset
import server/rules
import server/verbs { Verbs }
import ./state { database, editor_role }
import ./turns

// The most members that invitations may bring the newsroom to, which bounds the work of a reissue.
pub data Ceiling { max_members: Int }

pub fn add_routes(edit router: http.Router<Text>) {
  router.write("POST /logout", log_out)
  router.read("GET /members", list)
  router.write("POST /members", invite)
  router.write("DELETE /members/:id", remove)

  // These hash a password, so they get a longer time limit.
  router.with(members.slow, group => {
    group.write("POST /join", join)
    group.write("POST /login", log_in)
    group.write("PUT /me/password", change_password)
  })

  // A desk can be too large to delete in one change.
  database.background(edit router, operator => {
    members.clean_up_removed(operator, database, (state, _, id) => state.remove_some_rows(id))
  })
}

data MemberView is Json { id: Text, name: Text, is_editor: Bool, has_joined: Bool }
data MemberList is Json { members: List<MemberView> }

fn view_of(member: members.Member) -> MemberView {
  MemberView {
    id: member.id,
    name: member.name,
    is_editor: member.role >= editor_role,
    has_joined: not member.invited,
  }
}

fn list(_: Staff<Text>) -> MemberList {
  MemberList { members: database.members().list().items.map(view_of) }
}

data Invitation is Json { name: Text }

// The editor hands the code over, and so never learns the reporter's password.
fn invite(editor: Staff<Text>, request: Request, invitation: Invitation) -> Response {
  code = auth.new_token()
  max_members = settings.Given<Ceiling>.get().max_members
  turns.write(request, editor, (_, tx) => {
    size_before = tx.members.list().items.size
    permission = members.as_staff(editor)
    member = password_reset.invite_by_hand(edit tx, invitation.name, code, permission, database)

    // Inviting someone again only replaces their code, so even a full newsroom may do that.
    if tx.members.list().items.size > max(max_members, size_before) {
      fail error.conflict(
        "The newsroom may have at most {max_members} members, counting editors and unused invitations.",
        code: "too_many_members",
      )
    }

    http.json_of(201, view_of(member)).with_token("code", code)
  })
}

fn remove(editor: Staff<Text>, request: Request, id: Str) -> Response {
  turns.write(request, editor, (_, tx) => {
    members.remove_account(edit tx, id, members.as_staff(editor), database)
    http.empty(204)
  })
}

// Editors can't remove each other, so this is for whoever starts the server. The editor's desk is
// deleted afterward, as a reporter's is.
pub fn remove_editor(name: Str) {
  database.change(rules.no_caller(), (_, tx) => {
    if tx.members.by_name(name) is some(member) and member.role >= editor_role {
      members.remove_account(edit tx, member.id, members.allowed_by_app(), database)
      tx.log_after_commit("REMOVE_EDITOR: the editor {name} was removed")
    } else {
      tx.log_after_commit(
        "warning: REMOVE_EDITOR isn't an editor's name, so nobody was removed: {name}"
      )
    }
  })
}

data Joining is Json { code: Text, password: account.Password }

// server/members limits this and `log_in` itself.
fn join(_: Anyone<NoLimit>, request: Request, joining: Joining) -> Response {
  turns.giving_way(
    () => password_reset.finish(
      request,
      joining.code,
      joining.password,
      database,
      (_, _) => http.empty(204),
    )
  )
}

fn log_in(_: Anyone<NoLimit>, request: Request) -> Response {
  turns.giving_way(() => members.log_in_by_name(request, database))
}

fn log_out(caller: SignedIn<Text>, request: Request) -> Response { turns.log_out(request, caller) }

data PasswordChange is Json { password: account.Password, new_password: account.Password }

fn change_password(caller: SignedIn<Text>, request: Request, change: PasswordChange) -> Response {
  turns.giving_way(
    () => members.new_password(
      request,
      caller,
      change.password,
      change.new_password,
      database,
      (_, member) => { member.to_response() },
    )
  )
}
