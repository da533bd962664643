// For proofs that follow packing and unpacking side by side.
//
// Each of those has a function that makes a call and returns the coder and all else that the call
// edits, since a claim can't edit anything. A lemma then compares its two results.
import ./odds { BitOdds }
import ./range_coder { Coder, Decoder, Encoder }

// The two coders before some call, and the stream that packing will end with.
pub data Pair { encoder: Encoder, decoder: Decoder, stream: List<u8> }

// Takes each side's coder and state after the call. If the stream has what the call wrote, then it
// has what came before, and a decoder that had followed so far still does, with the same state.
pub spec fn Pair.stays_in_step<S>(self, packed: (Encoder, S), unpacked: (Decoder, S)) -> Bool {
  if packed.0.leads_to(@stream) {
    @encoder.leads_to(@stream)
      and if @decoder.follows(@encoder, @stream) {
        unpacked.0.follows(packed.0, @stream) and identical(unpacked.1, packed.1)
      }
  }
}

pub fn bit_coded<C: Coder>(take coder: C, take odds: BitOdds, value: Bool) -> (C, (BitOdds, Bool)) {
  in_stream = coder.bit(edit odds, value)
  (coder, (odds, in_stream))
}

pub proof fn bit_agrees(pair: Pair, odds: BitOdds, value: Bool, ignored: Bool) {
  require bit_coded(pair.encoder, odds, value) returns _,
    bit_coded(pair.decoder, odds, ignored) returns _
  claim pair.stays_in_step(
    bit_coded(pair.encoder, odds, value),
    bit_coded(pair.decoder, odds, ignored),
  )
}
