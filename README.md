# Lessons on Each Reader's Clock

An HTTP service that releases a course in installments that fit each learner's train ride.

    stet build
    tmp/main    # serves http://127.0.0.1:8080, and keeps its data in data/
