// `State.rules` proves that every change keeps the data valid, and this that it starts so.
part of state

pub proof fn new_state_is_valid() { claim State {}.is_valid() }
