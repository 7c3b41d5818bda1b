# heapcheck
A garbage collector for a simulated heap, which checks your assertions about that heap as it marks.
