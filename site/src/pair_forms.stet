// The forms in which a member signs up, and a director adds any pair.
import calls
import text_search
import unicode
import widgets/combobox
import ../../src/account { UserName }
import ../../src/pairs { Entrant, Member }
import ./wording { nth }

pub view SignUpForm(game_id: Text, me: Member, members: List<Member>) {
  live others = members.filter(member => not member.is_me)
  var partner = PlayerDraft {}

  <form
    class="card"
    on.submit={await Server.pairs.add(game_id, :member(me.id), @partner.entrant(@others))}
  >
    <h2>"Play in this game"</h2>
    <PlayerField label="Your partner" choice={edit @partner} members={@others}/>
    <button class="primary">"Sign up"</button>
  </form>
}

pub view AddPairForm(game_id: Text, members: List<Member>) {
  var first = PlayerDraft {}
  var second = PlayerDraft {}

  <form
    class="card"
    on.submit={
      await Server.pairs.add(game_id, @first.entrant(members), @second.entrant(members))
      @first = PlayerDraft {}
      @second = PlayerDraft {}
    }
  >
    <h2>"Add a pair"</h2>
    <PlayerField label="Player" choice={edit @first} members={members}/>
    <PlayerField label="Partner" choice={edit @second} members={members}/>
    <button>"Add pair"</button>
  </form>
}

// What's in a player's field, and the member who was picked from its list.
data PlayerDraft { text: Text = "", picked: Member? = none }

// Typing a member's whole name is as good as picking them.
fn PlayerDraft.member(self, members: [Member]) -> Member? {
  // A name that's typed never stands for one member when it could mean another.
  claim if @picked is none and result is not none {
    members.count(member => unicode.name_key(member.name) == unicode.name_key(@text)) == 1
  }

  if @picked is not none { return @picked }
  [only] = @namesakes(members) else return none
  only
}

fn PlayerDraft.namesakes(self, members: [Member]) -> List<Member> {
  members.filter(member => unicode.name_key(member.name) == unicode.name_key(@text))
}

fn PlayerDraft.entrant(self, members: [Member]) -> Entrant {
  if @member(members) is some(member) { return :member(member.id) }
  if not @namesakes(members).is_empty() {
    fail calls.invalid("More than one member is called {@text.trim()}. Pick one from the list.")
  }

  :guest(
    UserName.of(@text)
      else fail calls.invalid("Enter a name of up to 100 characters for each player.")
  )
}

view PlayerField(label: Str, edit choice: PlayerDraft, members: List<Member>) {
  live matches = members.filter(
    member => not member.has_pair and text_search.contains(member.name, @choice.text)
  )

  <label>
    {label}
    <combobox.Combobox
      aria-label={label}
      text={@choice.text}
      options={@matches[..min(@matches.size, 50)]}
      no_options=""
      on.input={@choice = PlayerDraft { text: value }}
      on.pick={@choice = PlayerDraft { text: value.name, picked: value }}
    >
      view row(member) {
        {member.name}
        if member.join_order is some(number) { " ({nth(number)} to join)" }
      }
    </combobox.Combobox>
    <small>
      if @choice.text.is_blank() {
        "Pick a member, or type a guest's name."
      } else if @choice.member(members) is not none {
        "A member, who can enter and confirm results."
      } else if @choice.namesakes(members).is_empty() {
        "A guest, who won't enter or confirm results."
      } else {
        "More than one member has that name."
      }
    </small>
  </label>
}
