# Notes

## Open questions
- **Can the board change while it's stopped?** SPEC.md doesn't say. Here it can't: the processor and the devices act only during a request. A reset is the exception. No host can see one without using the cable, so it's reported by the next call that needs a round trip, and until then the mirror shows the board as it was before the reset.

## Rules that must always hold
1. I'm never shown memory or registers that the board has since changed, whether my program, a device or my own write changed them.
2. A device register is read only when I ask for it, and once each time that I ask.
3. A step that's sent twice runs once. So does every other request.
4. A bad cable can slow a call or fail it, but can't give me a wrong answer. If it isn't known whether my step ran, I'm told so, and I can find out.
5. Nothing that arrives on the cable crashes the agent.
6. The round trips that I'm told about are the ones that were made.
