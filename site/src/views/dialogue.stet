import ../call

const lines_shown = 8

// The children cover the transcript and never the replies, so a click that was meant for a reply
// can't land on them.
pub view Dialogue(children: view()) {
  transcript = call.conversation.transcript

  <div class="dialogue">
    <div class="heard">
      <div class="transcript" role="log" aria-label="The conversation">
        for said in transcript[max(transcript.size - lines_shown, 0)..] {
          <p class="from-{said.voice.name}">{said.text}</p>
        }
      </div>
      children()
    </div>
    <div class="replies" role="group" aria-label="Your replies" tabindex="-1">
      if call.replies.is_empty() { <small>"Your replies will appear here."</small> }
      for i, reply in call.replies key reply.text {
        <button on.click={call.reply(i)}>
          <kbd aria-hidden="true">"{i + 1}"</kbd>
          <span>{reply.text}</span>
        </button>
      }
    </div>
  </div>
}
