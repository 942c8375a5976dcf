A sine on a ring of 64 cells moves 0.9 cells to the right in each step. In 71
steps it should travel 63.9 cells, or 1 lap. The cells and steps are then
doubled, up to 1,024 cells.

== fromm ==
cells  steps    error  order  verdict
   64     71   0.023%      -  accurate
  128    142   0.006%   2.01  accurate
  256    284   0.001%   2.00  accurate
  512    568  3.6e-4%   2.00  accurate
1,024  1,136  9.1e-5%   2.00  accurate
Converges: yes. Its weights have order 2.

== third ==
cells  steps    error  order  verdict
   64     71   0.003%      -  accurate
  128    142  3.7e-4%   3.00  accurate
  256    284  4.7e-5%   3.00  accurate
  512    568  5.8e-6%   3.00  accurate
1,024  1,136  7.3e-7%   3.00  accurate
Converges: yes. Its weights have order 3.

On 1,024 cells:
rank  scheme    error  verdict
   1  third   7.3e-7%  accurate
   2  fromm   9.1e-5%  accurate
