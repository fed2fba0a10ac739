1.1 The flow is at most 5 mL/h.

1.2 An alarm sounds on occlusion.

1.3 For the flow, see Section 1.1.
