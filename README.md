# Overhead Passed Down the Line

A full-screen terminal program that steps shared office costs down onto sponsored projects.
