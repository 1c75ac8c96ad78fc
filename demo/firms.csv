firm,contract,answer,after,valid_for
Cedar,,refuse,400ms,
Elm,,silent,,
Fir,,consent,100ms,800ms
Gum,T11,consent,1500ms,1m
*,,consent,200ms,1m
