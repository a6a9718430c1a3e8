
920782180 10025 22 2 4404
