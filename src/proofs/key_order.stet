// One person's keys are in order of time.
part of state

fn contact_bound(token: Token, at: Moment) -> store.Prefix<ContactKey> { (token, at) }
fn invitation_bound(token: Token, at: Moment) -> store.Prefix<InvitationKey> { (token, at) }

proof fn contacts_go_by_time(token: Token, at: Moment) {
  claim every key: ContactKey {
    if key.0 == token {
      contact_bound(token, at).follows(key) == (key.1 < at)
        and contact_bound(token, at).covers(key) == (key.1 == at)
    }
  } by {
    compare_contact(key, at)
  }
}

proof fn compare_contact(key: ContactKey, at: Moment) {
  claim if key.1 < at { contact_bound(key.0, at).follows(key) }
  claim if key.1 == at { not contact_bound(key.0, at).follows(key) }
  claim if key.1 > at { not contact_bound(key.0, at).follows(key) }
  claim contact_bound(key.0, at).covers(key) == (key.1 == at)
}

proof fn invitations_go_by_time(token: Token, at: Moment) {
  claim every key: InvitationKey {
    if key.0 == token {
      invitation_bound(token, at).follows(key) == (key.1 < at)
        and invitation_bound(token, at).covers(key) == (key.1 == at)
    }
  } by {
    compare_invitation(key, at)
  }
}

proof fn compare_invitation(key: InvitationKey, at: Moment) {
  claim if key.1 < at { invitation_bound(key.0, at).follows(key) }
  claim if key.1 == at { not invitation_bound(key.0, at).follows(key) }
  claim if key.1 > at { not invitation_bound(key.0, at).follows(key) }
  claim invitation_bound(key.0, at).covers(key) == (key.1 == at)
}
