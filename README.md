# Last Copy Journal Withdrawals
A shared holdings server for a consortium of libraries that discard journals which partners still hold.
