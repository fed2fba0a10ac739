1.1 Weigh each patient first.

1.2 The flow is at most 8 mL/h.

1.3 An alarm sounds on occlusion.

1.4 For the flow, see Section 1.1.
