# noiseguess
A decoder that repairs short messages in any code, by trying the likeliest error patterns first.
