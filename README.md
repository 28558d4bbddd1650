# variance
Infers the variance of the parameters of mutually recursive types.
