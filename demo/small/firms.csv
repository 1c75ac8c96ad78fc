firm,contract,answer,after,valid_for
Cedar,,refuse,400ms,
*,,consent,200ms,1m
