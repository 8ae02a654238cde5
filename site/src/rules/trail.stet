import ./envelope { Envelope, is_same_envelope }
import ./grid { Dip }

// A series of legal dips, with the envelope as it was before each of them and after the last.
pub type Trail { pub readonly dips: List<Dip>, pub readonly envelopes: List<Envelope> }
  claim @envelopes.size == @dips.size + 1
  claim every envelope in @envelopes { is_same_envelope(envelope, @envelopes[0]) }
  claim every i, dip in @dips {
    @envelopes[i].allows(dip) and @envelopes[i + 1] == @envelopes[i].dipped(dip)
  }
  // This says the same, in the form that `can_finish` uses.
  claim every i, dip in @dips {
    @envelopes[i].after(dip) is some(next) and next == @envelopes[i + 1]
  }

pub fn Trail.new(start: Envelope) -> Trail { Trail { dips: [], envelopes: [start] } }

pub fn Trail.start(self) -> read Envelope { @envelopes[0] }

pub fn Trail.end(self) -> read Envelope { @envelopes[@dips.size] }

pub fn Trail.add(edit self, dip: Dip) {
  require @end().allows(dip)
  claim @dips == old @dips + [dip] and @start() == old @start()
  claim @end() == (old @end()).dipped(dip)

  next = @end().after(dip) else panic("the dip isn't allowed")
  @envelopes.push(next)
  @dips.push(dip)
}
