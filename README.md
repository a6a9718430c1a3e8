# The Price Nobody Knows

An HTTP service for building tenders, where the bidders' own blind picks determine the target price.
